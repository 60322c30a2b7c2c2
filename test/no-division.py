#!/usr/bin/env python3
"""Checks that no division instruction can be reached from the built program's per-column loop."""
import os
import pathlib
import re
import shutil
import subprocess
import sys

LOOP = "rig.Rig.run_columns"
ONCE_A_TURN = "rig.Rig.deliver_pulse"
DIVISION = re.compile(r"^[vfisu]*div")


def disassemble(program):
    """Returns each function's instructions, by its name."""
    listing = subprocess.check_output(["objdump", "-d", "--no-show-raw-insn", program], text=True)
    functions = {}
    for line in listing.splitlines():
        if heading := re.fullmatch(r"[0-9a-f]+ <(.*)>:", line):
            body = functions.setdefault(heading[1], [])
        elif instruction := re.fullmatch(r" *[0-9a-f]+:\t(.*)", line):
            body.append(instruction[1])
    return functions


def reachable(functions, root, left_out):
    """Returns the names of the root and of all that it refers to, directly or not."""
    found = {name for name in functions if name.startswith(root)}
    assert found, f"{root} isn't in the program"
    waiting = list(found)
    while waiting:
        for instruction in functions[waiting.pop()]:
            target = re.search(r"[0-9a-f] <(.*?)(\+0x[0-9a-f]+)?>$", instruction)
            name = target[1] if target else ""
            if name in functions and name not in found and not name.startswith(left_out):
                found.add(name)
                waiting.append(name)
    return found


def dividers(functions, names):
    return sorted(name for name in names if any(map(DIVISION.match, functions[name])))


if not shutil.which("objdump"):
    pathlib.Path(os.environ["SKIP_FILE"]).write_text("it needs objdump")
    sys.exit(0)
functions = disassemble(os.environ["PROGRAM"])

# The first two end the program, and the last is only called when a list of results has to grow.
runtime = ("runtime.panic", "runtime.stack_overflow", "runtime.reserve")
in_loop = reachable(functions, LOOP, (ONCE_A_TURN, *runtime))
assert not dividers(functions, in_loop), dividers(functions, in_loop)

# This shows that the search does find a division where there is one.
assert dividers(functions, reachable(functions, ONCE_A_TURN, runtime))
