#!/usr/bin/env python3
"""Prints the guide for a plan far larger than fifty prototypes need, and diagnoses every fault."""
import json
import os
import re
import subprocess

BITS = 10  # Fault n fails "Bit i" if bit i of n is set.
GATES = 200  # Every fault passes these, which are required for powering up.
BOARDS = 500

gates = [f"Gate {i}" for i in range(GATES)]
bits = [f"Bit {i}" for i in range(BITS)]


def full_tree(checks):
    return [checks[0]] + 2 * full_tree(checks[1:]) if checks else [None]


faults = [
    {
        "name": f"Fault {n}",
        "frequency": n + 1,
        "passing": gates + [bit for i, bit in enumerate(bits) if not n >> i & 1],
        "failing": [bit for i, bit in enumerate(bits) if n >> i & 1],
    }
    for n in range(2**BITS)
]
checks = [{"name": name, "minutes": 0.5, "power": "required"} for name in gates]
checks += [{"name": name, "minutes": 2, "power": "powered"} for name in bits]
tree = [row for gate in gates for row in (gate, None)] + full_tree(bits)
with open("large.json", "w") as file:
    json.dump({"checks": checks, "faults": faults, "tree": tree}, file)

guide = subprocess.check_output([os.environ["PROGRAM"], "large.json", "--print"], text=True)
assert "An average diagnosis takes 120 min." in guide
found = re.findall(r"^(\d+)\. (.*) \(.*\n +PASS: (.*)\n +FAIL: (.*)", guide, re.MULTILINE)
steps = {f"Go to step {number}.": rest for number, *rest in found}
for fault in faults:
    said = "Go to step 1."
    while said in steps:
        check, on_pass, on_fail = steps[said]
        said = on_fail if check in fault["failing"] else on_pass
    assert said == f"Cause: {fault['name']}", said


def short_guide(faults, boards):
    """With half of the tree, every end has percentages."""
    tree = [row for gate in gates for row in (gate, None)] + full_tree(bits[: BITS // 2])
    with open("large.json", "w") as file:
        json.dump({"checks": checks, "faults": faults, "tree": tree, "boards": boards}, file)
    return subprocess.check_output([os.environ["PROGRAM"], "large.json", "--print"], text=True)


# Confirming a board prints the same guide as typing 1 more for its fault.
boards = [
    {
        "serial": f"SN-{n}",
        "fault": fault["name"],
        "readings": [{"check": check, "outcome": "passed"} for check in fault["passing"]]
        + [{"check": check, "outcome": "failed"} for check in fault["failing"]],
    }
    for n, fault in enumerate(faults[:BOARDS])
]
retyped = [{**fault, "frequency": fault["frequency"] + 1} for fault in faults[:BOARDS]]
learned = short_guide(faults, boards)
assert learned == short_guide(retyped + faults[BOARDS:], [])
assert learned != short_guide(faults, [])
