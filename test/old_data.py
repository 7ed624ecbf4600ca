#!/usr/bin/env python3
# Opens data folders that earlier releases wrote. before-weeks has the layout saved/0002, and:
#   publications 1 to 5, by Sue: pc1, pc2, pc3, 16 hours a week, p for pc1 and pc2, and q for pc1
#   Ann's draft: ten hours for pc1 on 10 March as a, and UNASSIGN p pc1
#   Dan's draft: CANCEL q
#   publication 6, by Cat: ten hours for pc1 on 5 March as c, and UNASSIGN p pc2
# before-returns has the layout saved/0008, and four publications by Sue:
#   pc1, then mon, tue and wed for pc1 from 22 March, an ABSENT for the first two, and a PRESENT for tue
# before-worked has the layout saved/0010, and:
#   publications 1 to 6, by Sue: pc1 to pc5, p (driver medic any), and court (driver @pc3)
#   Ann's draft: pc4 in place of pc3 on court, with no problem once its driver was absent, in 7
#   Bob's draft: UNASSIGN p pc3, which was said to lack a medic once Cat took pc5 off, in 8
#   Dan's draft: DUTY eve 2999-12-31T20:00 3000-01-01
#   publications 9 and 10, by Sue: an ABSENT for pc5 up to 3000-01-01, and RULES from 2000-01-01
import pathlib, tarfile
from harness import Planner, running_server


# Signs in afresh, and returns the reply to the last command, without any notices.
def ask(name, *commands, expected="OK"):
    planner = Planner(name)
    for command in commands[:-1]:
        planner.ask(command)
    return [line for line in planner.ask(commands[-1], expected) if not line.startswith("* ")]


def expect_blame(planner, expected):
    found = {line.split()[1]: line.split(" | ")[-1] for line in ask(planner, "CHECK")[:-1]}
    assert found == expected, found


def test_old_blame():
    # The first publication overfills a second week, and mustn't be blamed for the first as well.
    ask("bob", "DUTY b 2027-03-15T08:00 2027-03-15T16:00", "ASSIGN b pc1", "PUBLISH")
    expect_blame("ann", {"hours/a/pc1": "by cat in 6, bob in 7", "posts/p": "by cat in 6"})
    ask("bob", "CANCEL b", "PUBLISH")
    ask("sue", "OFFICER pc4")
    expect_blame("ann", {"hours/a/pc1": "by cat in 6", "posts/p": "by cat in 6"})

    # Nothing says which post Cat was blamed for, so that stays until the whole problem is gone.
    ask("ann", "DUTY p 2027-04-01T08:00 2027-04-01T16:00 driver medic")
    expect_blame("ann", {"hours/a/pc1": "by cat in 6", "posts/p": "by cat in 6"})
    ask("ann", "DROP p")
    ask("cat", "CANCEL c", "ASSIGN p pc2", "PUBLISH")
    expect_blame("ann", {})


# Its crew wasn't saved, so nobody counts as new to it.
def test_old_cancel():
    expect_blame("dan", {})
    ask("dan", "PUBLISH")
    assert ask("dan", "ROSTER 2027-05-01") == ["OK"]


def test_absence():
    assert ask("sue", "ABSENCES 2027-01-01 2027-12-31") == ["OK"]
    assert ask("sue", "ABSENT pc1 2027-03-10T16:00 2027-04-02")[:-1] == ["UNASSIGN p pc1"]
    expect_blame("ann", {"absent/a/pc1": "by sue in 12"})


def test_old_absence():
    assert ask("ann", "PUBLICATION 4")[1:] == ["PRESENT pc1 2027-03-23T00:00 2027-03-24T00:00", "OK"]
    assert ask("sue", "ABSENT pc1 2027-03-22 2027-03-25") == ["UNASSIGN wed pc1", "OK 5"]
    assert ask("sue", "PRESENT pc1 2027-03-22 2027-03-25") == ["ASSIGN wed pc1", "OK 6"]


# The problems are right from the start, so the first publication isn't blamed for them.
def test_old_posts():
    for _ in range(2):
        assert ask("ann", "CHECK") == ["BROKEN posts/court | UNASSIGN court pc3 | court would lack @pc3 | your own", "OK"]
        assert ask("bob", "CHECK") == ["BROKEN posts/p | UNASSIGN p pc3 | p would lack any | by cat in 8", "OK"]
        ask("ann", "PUBLISH", expected="ERR broken")
        ask("sue", "OFFICER pc6")


def test_old_years():
    assert ask("sue", "RULES 2000-01-01 11h 12h 55h", "RULES")[1:] == ["RULES 2000-01-01T00:00 11h 12h 55h", "OK"]
    assert ask("sue", "PRESENT pc5 2028-01-01 2029-01-01", "ABSENCES 2999-12-31 2999-12-31") == [
        "ABSENT pc5 2029-01-01T00:00 3000-01-01T00:00",
        "OK",
    ]

    ask("dan", "PUBLISH", expected="ERR broken DUTY eve is outside the years 2000 to 2999")
    ask("dan", "DUTY eve 2999-12-31T20:00 2999-12-31T23:59", "PUBLISH")


def run_on(name, *tests):
    with tarfile.open(pathlib.Path(__file__).parent / "data" / f"{name}.tar.xz") as archive:
        archive.extractall(name)

    with running_server(["ann", "bob", "cat", "dan", "sue"], f"{name}/data"):
        for test in tests:
            test()


run_on("before-weeks", test_old_blame, test_old_cancel, test_absence)
run_on("before-returns", test_old_absence)
run_on("before-worked", test_old_posts, test_old_years)
