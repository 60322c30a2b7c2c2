#!/usr/bin/env python3
"""Checks that no division instruction can be reached from the built program's per-column loop.

The compiler may inline the loop, so the debug information says which instructions are its own. What
those call is followed one instruction at a time, since constants lie between the functions and can
look like anything.
"""
import os
import pathlib
import platform
import re
import shutil
import subprocess
import sys

PROGRAM = os.environ["PROGRAM"]
LOOP = "run_columns"

# This runs for every pulse, and divides to start a turn. The loop asks for the verdict on a pulse
# before it gets there, so telling noise from a real pulse is searched too.
PULSE_HANDLER = "deliver_pulse"

# The runtime's functions, as an optimized build and a development build name them. A list only
# grows now and then, to hold the simulation's results.
ENDS_THE_PROGRAM = ("runtime.panic", "runtime.stack_overflow", "rt.stop_")
GROWS_A_LIST = ("runtime.reserve", "rt.caller_of_here_reserve_items")


def disassemble():
    """Returns each address's function and instruction, and the address after it."""
    listing = subprocess.check_output(["objdump", "-d", "--no-show-raw-insn", PROGRAM], text=True)
    lines = []
    for function, body in re.findall(r"(?m)^\w+ <(.*)>:\n((?:.+\n)*)", listing):
        lines += [(int(at, 16), function, text) for at, text in re.findall(r"(\w+):\t(.*)", body)]
    return {at: (name, text, after[0]) for (at, name, text), after in zip(lines, lines[1:])}


def origins(code):
    """Returns the source functions that each instruction of the rig module was inlined through."""
    addresses = [f"{at:x}" for at, (function, _, _) in code.items() if function.startswith("rig.")]
    command = ["addr2line", "--addresses", "--functions", "--inlines", "-e", PROGRAM]
    stacks = subprocess.check_output(command, input="\n".join(addresses), text=True)
    parts = re.split(r"(?m)^0x(\w+)$", stacks)
    return {int(at, 16): stack for at, stack in zip(parts[1::2], parts[2::2])}


def divisions(code, own):
    """Returns the divisions among these instructions, and in every function that they call."""
    assert own, "the function isn't in the program"
    waiting, seen = list(own), set()
    while waiting:
        at = waiting.pop()
        if at in seen:
            continue
        seen.add(at)
        function, text, after = code[at]
        falls_through = at not in own and not re.match(r"ret|jmp|ud2", text)
        if re.match(r"call|j|notrack", text):
            target = re.fullmatch(r"\w+ +(\w+) <(.*)>", text)
            assert target, f"can't follow {text} at {at:x}"
            if target[2].startswith(ENDS_THE_PROGRAM):
                falls_through = falls_through and not text.startswith("call")
            elif not target[2].startswith(GROWS_A_LIST) and PULSE_HANDLER not in target[2]:
                if at not in own or not target[2].startswith(function):
                    waiting.append(int(target[1], 16))
        if falls_through:
            waiting.append(after)
    return [code[at][:2] for at in seen if re.match(r"[vfi]*div", code[at][1])]


if platform.machine() != "x86_64" or not (shutil.which("objdump") and shutil.which("addr2line")):
    pathlib.Path(os.environ["SKIP_FILE"]).write_text("it needs x86-64 and binutils")
    sys.exit(0)

code = disassemble()
stacks = origins(code)
per_pulse = {at for at, stack in stacks.items() if PULSE_HANDLER in stack}
per_column = {at for at, stack in stacks.items() if LOOP in stack} - per_pulse
assert not divisions(code, per_column), divisions(code, per_column)

# This shows that the search does find a division where there is one.
assert divisions(code, per_pulse)
