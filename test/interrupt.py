#!/usr/bin/env python3
# Presses Ctrl-C and Ctrl-D on a real terminal, with the built program, $PROGRAM.
import os, pty, signal, subprocess

SIX = b"spring light post ring fall bank\n"
LINE = b"My grandad mended it with one new spring\n"
TITLE = b"\r\n    Spring, Light, Post, Ring, Fall, Bank\r\n"
CTRL_C, CTRL_D = b"\x03", b"\x04"


def read(terminal, until=None):
    shown = b""
    while until is None or until not in shown:
        try:
            more = os.read(terminal, 4096)
        except OSError:  # This is how Linux says that the program has ended.
            more = b""
        if not more:
            assert until is None, f"it ended before {until}: {shown}"
            break
        shown += more
    return shown


# Types some keys, waits for the prompt, and types the last keys.
# Returns what's shown from the poem's title on, and the exit code, which is negative for a signal.
def leave(keys, prompt, last_keys):
    child, terminal = pty.fork()
    if child == 0:
        os.execv(os.environ["PROGRAM"], ["carousel", "--seed", "1"])
    read(terminal, b"press Enter and I'll pick.")
    os.write(terminal, keys)
    shown = read(terminal, prompt)
    os.write(terminal, last_keys)
    shown += read(terminal)
    return shown.partition(TITLE)[2], os.waitstatus_to_exitcode(os.waitpid(child, 0)[1])


signal.alarm(60)
signal.signal(signal.SIGINT, signal.SIG_DFL)  # In a background job it starts out ignored.
poem, code = leave(SIX + LINE, b"notice, finish\r\n", CTRL_D)
assert code == 0 and LINE.strip() in poem and b"THE JOURNEYS" in poem, (poem, code)

# A shell reports 130 for a program that SIGINT ended. Ctrl-D in a line passes on what it has so far.
for half_typed in [b"half a li", b"half a post" + CTRL_D]:
    left = leave(SIX + LINE, b"notice, finish\r\n", half_typed + CTRL_C)
    assert left == (poem, -signal.SIGINT), left

assert leave(b"post\n", b"So far: post.", CTRL_C) == (b"", -signal.SIGINT)
assert leave(SIX, b"Line 1 is yours.", CTRL_C) == (b"", -signal.SIGINT)

# Input that's always ready doesn't keep Ctrl-C waiting: the /undo at its end is never reached.
with open("in", "wb") as file:
    file.write(SIX + LINE + b"oops\n" * 1_000_000 + b"/undo\n")
busy = subprocess.Popen([os.environ["PROGRAM"]], stdin=open("in"), stdout=subprocess.PIPE)
read(busy.stdout.fileno(), b"Not quite")
busy.send_signal(signal.SIGINT)
assert b"THE JOURNEYS" in busy.communicate()[0] and busy.returncode == -signal.SIGINT
