#!/usr/bin/env python3
"""Takes the built program, $PROGRAM, through some experiments on a case with 10,000 tests."""
import fcntl
import os
import pty
import select
import struct
import subprocess
import sys
import termios
import time

TEST_COUNT = int(sys.argv[1]) if len(sys.argv) > 1 else 10_000
RUN_COUNT = int(sys.argv[2]) if len(sys.argv) > 2 else 100
tests = [f"tests/test_module_{n // 50}.py::test_case_{n}" for n in range(TEST_COUNT)]
target = tests[-1]


def write(path, names):
    os.makedirs(os.path.dirname(path), exist_ok=True)
    with open(path, "w") as file:
        file.write("\n".join(names) + "\n")


# The same failure every night is the hardest case, since it leaves the most explanations: the test
# at position n may have no cleaner, or any of the n before it.
write("case/target.txt", [target])
for night in range(RUN_COUNT):
    write(f"case/failed/night-{night}.txt", tests)
explanation_count = sum(n + 1 for n in range(TEST_COUNT - 1))

keyboard, terminal = pty.openpty()
fcntl.ioctl(terminal, termios.TIOCSWINSZ, struct.pack("4H", 40, 120, 0, 0))
program = subprocess.Popen([os.environ["PROGRAM"], "case"], stdin=terminal, stdout=terminal)
os.close(terminal)


def press(keys, expected):
    start, output = time.monotonic(), b""
    os.write(keyboard, keys.encode())
    while expected.encode() not in output:
        assert select.select([keyboard], [], [], 60)[0], f"no {expected!r} in {output[-2000:]!r}"
        output += os.read(keyboard, 65536)
    print(f"{time.monotonic() - start:.2f} s until {expected!r}")


try:
    press("", f"{explanation_count:,} explanations")

    # Take a suggestion and undo it, while there are the most explanations to divide.
    press("s", "that divides the explanations.")
    press("u?", "Help")
    os.write(keyboard, b"?")

    # Put the first test before the target, which takes its suite past all the others, and undo it.
    press("\x1b[Bb", "now runs just before the target.")
    press("u\x1b[H?", "Help")
    os.write(keyboard, b"?")

    # Move the first suite down past 20 others, and then to the end, after the target.
    press("]" * 20 + "}?", "Help")
    press("?e", "Exported")
    name = f"order-{RUN_COUNT + 1}.txt"
    with open(f"case/waiting/{name}") as file:
        assert file.read().split() == tests[50:] + tests[:50]

    # A pass leaves just the explanations that blame that suite.
    press("rp", f"{sum(n + 1 for n in range(50)):,} explanations")
    assert os.listdir("case/passed") == [name]

    # This separator puts every test in one suite, so the top test can move to the very end.
    write("case/separator.txt", ["/"])
    press("l\x1b[B}?", "Help")
    press("?e", "Exported")
    with open(f"case/waiting/order-{RUN_COUNT + 2}.txt") as file:
        assert file.read().split() == tests[51:] + tests[:51]

    # From there, b brings it up to the target.
    press("b?", "Help")
    press("?e", "Exported")
    with open(f"case/waiting/order-{RUN_COUNT + 3}.txt") as file:
        assert file.read().split() == tests[51:-1] + [tests[50], target] + tests[:50]

    os.write(keyboard, b"q")
    try:
        while os.read(keyboard, 65536):
            pass
    except OSError:
        pass  # On Linux, this is how a read says that the program has closed the terminal.
    assert program.wait() == 0
finally:
    program.kill()
