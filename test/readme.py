#!/usr/bin/env python3
# Types README.md's examples into the built server, and expects the lines that they show.
import pathlib, re
from harness import Planner, running_server, token


# Returns each request as its planner, its line, and all that they've been sent by its reply.
def steps_in(text):
    steps, heard = [], []
    for planner, line in re.findall(r"(?m)^    (?:(\w+)>|    ) (.*)$", text):
        if planner:
            steps.append((planner, line, heard))
        else:
            heard.append(line)
            if line.startswith(("OK", "ERR")):
                heard = []
    assert not heard, heard
    return steps


def without_times(lines):
    return [line.rsplit(" ", 1)[0] if line.startswith("* PUBLISHED") else line for line in lines]


def play(text, data):
    steps = steps_in(text)
    assert steps
    with running_server(["ann", "bob"], data, supervisor="ann"):
        planners = {}
        for name, line, shown in steps:
            if line == f"LOGIN {token(name)}":
                planners[name] = Planner(name)
                heard = planners[name].greeting
            else:
                heard = planners[name].ask(line, shown[-1])
            assert without_times(heard) == without_times(shown), (line, heard)


readme = (pathlib.Path(__file__).parent.parent / "README.md").read_text()
drafting, absence = readme.split("### Absence and cover")
play(drafting, "data")
play(absence, "leave")
