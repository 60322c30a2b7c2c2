#!/usr/bin/env python3
"""Checks that no division instruction can be reached from the built program's per-column loop.

It follows the x86-64 code one instruction at a time, since constants lie between the functions and
can look like anything.
"""
import os
import pathlib
import platform
import re
import shutil
import subprocess
import sys

LOOP = "rig.Rig.run_columns"
ONCE_A_TURN = "rig.Rig.deliver_pulse"

# The runtime's functions, as an optimized build and a development build name them. A list only
# grows now and then, to hold the simulation's results.
ENDS_THE_PROGRAM = ("runtime.panic", "runtime.stack_overflow", "rt.stop_")
GROWS_A_LIST = ("runtime.reserve", "rt.caller_of_here_reserve_items")


def disassemble(program):
    """Returns each function's address, and each address's instruction and the address after it."""
    listing = subprocess.check_output(["objdump", "-d", "--no-show-raw-insn", program], text=True)
    functions = {name: int(at, 16) for at, name in re.findall(r"(?m)^(\w+) <(.*)>:$", listing)}
    lines = [(int(at, 16), text) for at, text in re.findall(r"(?m)^ *(\w+):\t(.*)$", listing)]
    return functions, {at: (text, after) for (at, text), (after, _) in zip(lines, lines[1:])}


def divisions(functions, code, root, left_out):
    """Returns every division that the root may run, without entering the functions left out."""
    waiting = [at for name, at in functions.items() if name.startswith(root)]
    assert waiting, f"{root} isn't in the program"
    seen = set()
    while waiting:
        at = waiting.pop()
        if at in seen:
            continue
        seen.add(at)
        text, after = code[at]
        if re.match(r"call|j|notrack", text):
            target = re.fullmatch(r"\w+ +(\w+) <(.*)>", text)
            assert target, f"can't follow {text} at {at:x}"
            if target[2].startswith(ENDS_THE_PROGRAM):
                if text.startswith("call"):
                    continue
            elif not target[2].startswith(left_out):
                waiting.append(int(target[1], 16))
        if not re.match(r"ret|jmp|ud2", text):
            waiting.append(after)
    return [f"{at:x}: {code[at][0]}" for at in seen if re.match(r"[vfi]*div", code[at][0])]


if platform.machine() != "x86_64" or not shutil.which("objdump"):
    pathlib.Path(os.environ["SKIP_FILE"]).write_text("it needs x86-64 and objdump")
    sys.exit(0)

functions, code = disassemble(os.environ["PROGRAM"])
in_loop = divisions(functions, code, LOOP, (ONCE_A_TURN, *GROWS_A_LIST))
assert not in_loop, in_loop

# This shows that the search does find a division where there is one.
assert divisions(functions, code, LOOP, GROWS_A_LIST)
