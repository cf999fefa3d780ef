#!/usr/bin/env python3
"""Runs README.md's script for resuming: after a run that stops at each line of an odd file, and
with arguments that it has to refuse.
"""
import itertools
import os
import pathlib
import re
import subprocess

from readme import install, subtable

EARLIER = b"join +1\njoin +1\n"
LINES = [
    b"get 0\n",
    b"increment 0 1\n",
    b"join +1\n",
    b"\n",
    b"get\r\n",
    b" \t\r\fget\f0\n",
    b"increment 0 2\r\n",
    b"gets 0\n",
    b"\vget 0\n",
    b"get\v0\n",
    b"get\0 0\n",
    b"\0\xff\n",
    b"get 0".ljust(1023) + b"\n",
    b"get 0".ljust(1024) + b"\n",
    b"get " + "é".encode() * 510 + b"\n",
    b"increment 0 4\n",
    b"get 0\n",
    b"increment 0 8",
]


def begin(folder, lines):
    """Makes a table at position 2, and returns its replies to the lines."""
    subtable("create", folder)
    subtable("apply", folder, requests=EARLIER)
    return subtable("apply", folder, requests=b"".join(lines)).splitlines()[1:]


def resume(*arguments, piped=b""):
    command = ["sh", "resume.sh", *arguments]
    return subprocess.run(command, input=piped, capture_output=True, timeout=30)


def expect_refusal(folder, *arguments, piped=b""):
    """The script has to send nothing, say why and exit with 2."""
    before = subtable("recover", folder, "--details")
    ran = resume(*arguments, piped=piped)
    assert (ran.returncode, ran.stdout) == (2, b""), ran
    assert ran.stderr.splitlines()[-1].startswith(b"resume.sh: "), ran
    assert subtable("recover", folder, "--details") == before, ran


def check_each_stop():
    replies = begin("whole", LINES)
    recovered = subtable("recover", "whole", "--details")

    for sent in range(len(LINES) + 1):
        folder = f"t{sent}"
        begin(folder, LINES[:sent])
        resumed = resume(folder, "requests", "2")
        answers = resumed.stdout.splitlines()[1:]
        assert len(answers) >= len(LINES) - sent, (sent, resumed)
        assert answers == replies[-len(answers):], (sent, answers)
        assert subtable("recover", folder, "--details") == recovered, sent
        assert subtable("dump", folder) == b"0 +1 7\n", sent


def check_slips():
    """Four charges were begun at position 3, and the run stopped after the first."""
    charges = [b"increment 0 %d\n" % amount for amount in (10, 100, 1000, 10000)]
    pathlib.Path("charges").write_bytes(b"".join(charges))
    begin("slips", [b"increment 0 5\n", charges[0]])

    expect_refusal("slips", "slips", "charges")
    expect_refusal("slips", "slips", "/dev/stdin", "3", piped=b"".join(charges))
    expect_refusal("slips", "slips", "charges", "5")
    assert resume("slips", "charges", "3").returncode == 0
    assert subtable("dump", "slips") == b"0 +1 11115\n"


def check_each_start():
    """Tries every P on short files. The program's replies say which lines take a position."""
    position = 5
    for count, ending in itertools.product(range(5), [b"", b"get 0", b"join +9", b"a" * 2000]):
        lines = LINES[:count] + [ending]
        pathlib.Path("short").write_bytes(b"".join(lines))
        replies = begin(f"replies{count}-{len(ending)}", lines)
        taking = [n for n, reply in enumerate(replies) if re.match(rb"(ok|refused) \d", reply)]

        for start in range(position + 3):
            folder = f"start{count}-{len(ending)}-{start}"
            begin(folder, [b"\n"] * (position - 2))
            done = position - start
            if not 0 <= done <= len(taking):
                expect_refusal(folder, folder, "short", str(start))
                continue

            skipped = taking[done - 1] + 1 if done else 0
            resumed = resume(folder, "short", str(start))
            assert len(resumed.stdout.splitlines()[1:]) == len(replies) - skipped, resumed
            assert subtable("apply", folder) == b"ready %d\n" % (start + len(taking)), resumed


def check_bad_arguments():
    """The table is at position 8, and any P from 0 to 8 would fit the file."""
    begin("bad", [b"\n"] * 6)
    good = ["bad", "requests", "8"]
    for arguments in [[], good[:1], good[:2], good + [""], good + ["8"]]:
        expect_refusal("bad", *arguments)

    misspelled = ["", "00", "08", "010", "0x8", "+8", "-0", " 8", "8 ", "8\n", "8.0", "4+4"]
    misspelled += ["P", "８"]
    for start in misspelled + [str(2**bits + 8) for bits in (31, 32, 63, 64, 200)]:
        expect_refusal("bad", "bad", "requests", start)

    os.mkfifo("fifo")
    os.symlink("missing", "dangling")
    pathlib.Path("unreadable").touch(0o200)
    files = ["", "-", "missing", "dangling", ".", "fifo", "/dev/null", "/dev/stdin", "unreadable"]
    for file in files:
        if file != "unreadable" or not os.access(file, os.R_OK):  # Root can read anything.
            expect_refusal("bad", "bad", file, "8")


def main():
    install()
    pathlib.Path("requests").write_bytes(b"".join(LINES))
    check_each_stop()
    check_slips()
    check_each_start()
    check_bad_arguments()


main()
