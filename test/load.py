#!/usr/bin/env python3
# Runs the built server at the size of a large force, with drafts and lines as large as it allows.
# WEEKS and RIVALS make the roster longer and add full drafts, and YEARS makes one absence longer.
import datetime, os, time
from harness import Planner, running_server

OFFICERS = 5000
WEEKS = int(os.environ.get("WEEKS", 2))
YEARS = int(os.environ.get("YEARS", 3))
RIVALS = [f"rival{n}" for n in range(int(os.environ.get("RIVALS", 10)))]
PLANNERS = ["ann", "bob", "sue"] + RIVALS
MONDAY = datetime.date(2027, 1, 4)


def report(what, began):
    print(f"{time.monotonic() - began:7.3f} s  {what}", flush=True)


def timed(what, work):
    began = time.monotonic()
    result = work()
    report(what, began)
    return result


def day(number):
    return MONDAY + datetime.timedelta(number)


def crew(numbers):
    return " ".join(f"pc{n}" for n in numbers)


def count(lines, start):
    return sum(line.startswith(start) for line in lines)


# Every officer works the late shift from Monday to Thursday, in teams of 100.
def publish_patrols(sue):
    for number in (n for n in range(WEEKS * 7) if n % 7 < 4):
        for team in range(OFFICERS // 100):
            name = f"late-{number}-{team}"
            sue.ask(f"DUTY {name} {day(number)}T14:00 {day(number)}T22:00 driver:20 medic:10 any:60")
            sue.ask(f"ASSIGN {name} {crew(range(team * 100, team * 100 + 100))}")
            sue.ask("PUBLISH")


def draft_match(planner, name):
    planner.ask(f"DUTY {name} {day(5)}T09:00 {day(5)}T19:00 driver:1000 medic:1000 any:2999")
    assert count(planner.ask(f"ASSIGN {name} {crew(range(4999))}"), "* CLEARED") == 1


def test_large_force():
    sue, ann, bob = Planner("sue"), Planner("ann"), Planner("bob")
    skills = ["driver", "medic", "driver medic", ""]
    timed("add the officers", lambda: [sue.ask(f"OFFICER pc{n} {skills[n % 4]}") for n in range(OFFICERS)])
    timed(f"publish {WEEKS} weeks of patrols", lambda: publish_patrols(sue))
    timed("change the rules for all of them", lambda: sue.ask(f"RULES {day(0)} 12h 12h 48h"))
    assert count(timed("list a day", lambda: ann.ask(f"ROSTER {day(0)}")), "CREW") == OFFICERS

    timed("draft a match for 4,999 officers", lambda: draft_match(ann, "match"))
    ann.ask("ASSIGN match pc4999", "ERR full")
    for name in RIVALS:
        draft_match(Planner(name), name)

    # Ann only listens, and the rivals have gone home.
    bob.ask(f"DUTY court {day(5)}T10:00 {day(5)}T12:00 @pc7")
    bob.ask("ASSIGN court pc7")
    timed(f"publish under {len(RIVALS) + 1} full drafts", lambda: bob.ask("PUBLISH"))
    assert ann.read().startswith("* PUBLISHED")
    assert ann.read().startswith("* BROKEN clash/match/pc7/court | ASSIGN match pc7 |")

    ann.ask("PUBLISH", "ERR broken")
    timed("edit a full draft", lambda: ann.ask("UNASSIGN match pc7"))
    ann.ask("ASSIGN match pc4999")
    timed("publish the match, which breaks all of the others", lambda: ann.ask("PUBLISH"))


def test_after_kill():
    for name in RIVALS:
        rival = Planner(name)
        # All but pc7 are at both matches, and so over their hours too.
        assert sum(" | by ann in " in line for line in rival.greeting) == 2 * 4998
        assert sum(" | by bob in " in line for line in rival.greeting) == 1
        rival.ask("DISCARD")


def test_largest_cancel():
    ann, bob = Planner("ann"), Planner("bob")
    bob.ask(f"DUTY fair {day(-30)}T10:00 {day(-30)}T12:00")
    bob.ask("PUBLISH")
    ann.ask("CANCEL fair")
    bob.ask(f"ASSIGN fair {crew(range(OFFICERS))}")
    timed("put 5,000 officers on a duty under its CANCEL", lambda: bob.ask("PUBLISH"))
    assert count(ann.ask("CHECK"), "BROKEN edited/fair/pc") == OFFICERS

    ann.ask("DROP fair")
    timed("cancel it again", lambda: ann.ask("CANCEL fair"))
    ann.ask("PUBLISH")


def ask_free(planner, duty):
    began = time.monotonic()
    lines = timed(f"find cover for {duty}", lambda: planner.ask(f"FREE {duty}"))
    assert time.monotonic() - began < 1
    return [line for line in lines if line.startswith("FREE")]


def test_cover():
    sue, ann = Planner("sue"), Planner("ann")
    everyone = range(OFFICERS)
    timed("give everyone leave", lambda: [sue.ask(f"ABSENT pc{n} {day(-9)} {day(-2)}") for n in everyone])
    assert count(timed("list it", lambda: ann.ask(f"ABSENCES {day(-2000)} {day(2000)}")), "ABSENT") == OFFICERS

    # The first team is left with 24 drivers, 25 medics and 25 with no skill, for 90 posts.
    sick = [0, *range(2, 100, 4)]
    for n in sick:
        assert count(sue.ask(f"ABSENT pc{n} 2000-01-01 2999-12-31T23:59"), "UNASSIGN late") == WEEKS * 4
    assert count(timed("list every gap", lambda: ann.ask("GAPS 2000-01-01 2999-12-31")), "GAP late") == WEEKS * 4

    ann.ask(f"DUTY raid {day(11)}T10:00 {day(11)}T16:00 driver:1000")
    free = ask_free(ann, "raid")
    assert (len(free), sum(" fills " in line for line in free)) == (OFFICERS - 26, 2500 - 26)
    ann.ask(f"ASSIGN raid {crew(range(100, OFFICERS))}")
    assert len(ask_free(ann, "raid")) == 100 - 26
    ann.ask("DISCARD")
    for n in sick:
        assert count(sue.ask(f"PRESENT pc{n} 2000-01-01 2999-12-31T23:59"), "ASSIGN late") == WEEKS * 4
    assert count(ann.ask("GAPS 2000-01-01 2999-12-31"), "GAP") == 0


def test_longest_return():
    sue = Planner("sue")
    sue.ask("OFFICER veteran")
    days = range(YEARS * 365)
    for n in days:
        sue.ask(f"DUTY desk{n} {day(n)}T09:00 {day(n)}T15:00")
        sue.ask(f"ASSIGN desk{n} veteran")
        if n % 73 == 72:
            sue.ask("PUBLISH")

    always = "veteran 2000-01-01 2999-12-31T23:59"
    timed(f"take an officer off {len(days)} duties", lambda: sue.ask(f"ABSENT {always}"))
    reply = timed("put them back", lambda: sue.ask(f"PRESENT {always}"))
    assert [line for line in reply if line.startswith("ASSIGN")] == [f"ASSIGN desk{n} veteran" for n in days]

    # Now those after the patrols are too long, until the rules are put back.
    sue.ask(f"ABSENT {always}")
    sue.ask(f"RULES {day(WEEKS * 7)} 12h 5h 48h")
    reply = timed("leave them off", lambda: sue.ask(f"PRESENT {always}"))
    skipped = [line for line in reply if line.startswith("SKIPPED")]
    assert skipped == [f"SKIPPED desk{n} veteran length" for n in days[WEEKS * 7 :]]
    sue.ask(f"RULES {day(WEEKS * 7)} 12h 12h 48h")


# The duty is in 2020, so it has started. 5,000 names for its part worked are taken.
def test_going_home():
    sue = Planner("sue")
    sue.ask("DUTY past 2020-01-06T08:00 2020-01-06T20:00 any:4999")
    sue.ask(f"ASSIGN past {crew(range(4999))}")
    first = int(sue.ask("PUBLISH")[-1].split()[1]) + 51
    for n in range(5000):
        sue.ask(f"DUTY worked.{first + n} 2019-01-07T08:00 2019-01-07T09:00")
        if n % 100 == 99:
            sue.ask("PUBLISH")

    reply = timed("send an officer home", lambda: sue.ask("ABSENT pc1 2020-01-06T19:00 2020-01-07"))
    assert reply[-2:] == [f"ASSIGN worked.{first + 5000} pc1", f"OK {first}"]


def test_worst_drafts():
    sue = Planner("sue")
    skills = [f"{n:064}" for n in range(64)]
    for n in range(4999):
        sue.ask(f"OFFICER all{n} {' '.join(skills)}")
    sue.ask(f"DUTY parade {day(6)}T10:00 {day(6)}T12:00 {' '.join(f'{s}:78' for s in skills)}")
    assert len(timed("find cover among them", lambda: sue.ask("FREE parade"))) > 4999
    everyone = " ".join(f"all{n}" for n in range(4999))
    timed("match 4,999 officers with 64 skills each", lambda: sue.ask(f"ASSIGN parade {everyone}"))
    short = f"DUTY parade {day(6)}T10:00 {day(6)}T12:00 any:5000 {' '.join(f'{s}:79' for s in skills[1:])}"
    assert "parade would lack any:4978 |" in timed("and to too many posts", lambda: sue.ask(short))[0]
    sue.ask("DISCARD")

    # Each of these shifts has ten clashes listed, is too long, and is over the week's hours.
    for n in range(20):
        sue.ask(f"DUTY pile{n} {day(6)}T10:00 {day(6)}T23:00")
    lines = [f"ASSIGN pile{n} {crew(range(249))}" for n in range(20)]
    timed("put 249 officers on 20 duties at once", lambda: [sue.ask(line) for line in lines])
    began = time.monotonic()
    assert count(sue.ask("CHECK"), "BROKEN") == 249 * 20 * 12
    listing_time = time.monotonic() - began

    # A line that changes nothing mustn't cost a pass over all of those problems.
    for line, expected in [("\nRULES", "OK"), ("DUTY", "ERR syntax"), ("DROP none", "ERR missing")]:
        began = time.monotonic()
        for _ in range(100):
            sue.ask(line, expected)
        spent = time.monotonic() - began
        assert spent < 10 * listing_time, (line, spent, listing_time)

    sue.socket.sendall(b"x" * 70_000)
    assert sue.read() == "* BYE that line is too long"


with running_server(PLANNERS):
    test_large_force()

killed = time.monotonic()
with running_server(PLANNERS) as server:
    report("restart", killed)
    test_after_kill()
    test_largest_cancel()
    test_cover()
    test_longest_return()
    test_going_home()
    test_worst_drafts()
    print([line for line in open(f"/proc/{server.pid}/status") if "HWM" in line])
    server.terminate()
    assert server.wait(30) == 0
