#!/usr/bin/env python3
# Saves and resumes rides on a real disk, with the built program, $PROGRAM.
import os, resource, signal, string, subprocess, time

PROGRAM = os.environ["PROGRAM"]
SIX, *LINES = open(os.path.join(os.path.dirname(__file__), "poem.txt")).read().splitlines()


def run(arguments, lines=(), **options):
    typed = "".join(line + "\n" for line in lines)
    return subprocess.run([PROGRAM, *arguments], input=typed, capture_output=True, text=True, **options)


def start(arguments, lines):
    app = subprocess.Popen([PROGRAM, *arguments], stdin=subprocess.PIPE, stdout=subprocess.PIPE, text=True)
    app.stdin.write("".join(line + "\n" for line in lines))
    app.stdin.flush()
    return app


def wait_for(app, text):
    assert any(text in row for row in app.stdout), f"it ended before {text}"


def printed(name):
    result = run(["--print", name])
    assert result.returncode == 0, result
    return result.stdout


signal.alarm(120)

# Killed or hung up on while it saves line after line, it keeps all that came before the last prompt.
for turn in range(1, 19):
    name = f"killed {turn}"
    app = start([], [SIX, f"/save {name}", *LINES])
    wait_for(app, f"Line {2 * turn + 1} is yours")
    time.sleep(turn % 5 / 2000)
    app.send_signal(signal.SIGKILL if turn % 2 else signal.SIGHUP)
    app.wait()
    assert LINES[turn - 1] in printed(name)
    assert "Not saved" not in run(["--resume", name], ["/undo"]).stdout

# A limit on a file's size stops the save, and not the program.
run([], [SIX, LINES[0], "/save ride"])
before = printed("ride")
shown = run(["--resume", "ride"], LINES[1:2], preexec_fn=lambda: resource.setrlimit(resource.RLIMIT_FSIZE, (64, 64))).stdout
assert "\nNot saved: " in shown and "THE JOURNEYS" in shown and "To go on" not in shown, shown
assert shown.splitlines()[-1].startswith("Not saved: ") and printed("ride") == before

# Neither a pipe nor a device keeps him waiting, and a link to nothing is a name that's taken.
os.mkfifo("pipe")
os.symlink("nothing", "link")
for name in ["pipe", "/dev/zero"]:
    result = run(["--print", name], timeout=10)
    assert result.returncode == 2 and result.stdout == "" and name in result.stderr, result
assert run([], [SIX, "/save pipe", "/save link"]).stdout.count("\nNot saved: ") == 2
assert not os.path.exists("nothing")
app = start(["--resume", "ride"], [])
wait_for(app, "Line 3 is yours")
os.replace("pipe", "ride")
assert app.communicate(timeout=10)[0].splitlines()[-1].startswith("Not saved: ")

# Whatever is in its name, his parting command opens the file when it's pasted into a shell. Only
# letters, digits and ._/- go without quotes.
os.mkdir("a")
marks = string.punctuation + " \u00a0’é7🎠"
names = [f"a{mark}b" for mark in marks] + [f"{mark}c{mark}" for mark in marks if mark not in "/ \u00a0"]
for name in ["Anna's $5 poem", "~", *names]:
    last = run([], [SIX, LINES[0], f"/save {name}", "/quit"]).stdout.splitlines()[-1]
    options = last.removeprefix("To go on, start me with ")
    result = subprocess.run(f'"$PROGRAM" {options}', shell=True, input="/save\n", capture_output=True, text=True)
    assert f"\nThe file in use is {name}.\n" in result.stdout, last
    assert (options == f"--resume {name}") == all(c.isalnum() or c in "._/-" for c in name), last

# A line of 200,000 words, and 300 corrected lines that were taken back.
long_line = " ".join(f"a{n}" for n in range(200_000)) + " spring"
taken_back = [typed for n in range(300) for typed in [f"b{n} spring", "/meant coil", "/undo"]]
run([], [SIX, "/save large", *taken_back, long_line, "/meant trap"])
assert long_line in printed("large")
assert "mean: a coil of metal" in run(["--resume", "large"], ["/undo", "b7 spring"]).stdout
