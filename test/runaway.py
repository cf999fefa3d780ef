#!/usr/bin/env python3
"""Has README.md's script for resuming pass a runaway line, wherever in the file that stands.

It has to take just seconds, and no more memory for a line of 200 MB than for one of 1 MB.
"""
import os
import subprocess

from readme import install, subtable

MAX_SECONDS = 30
CHARGE = b"\nincrement 0 5\n"

# The file has a join, a run of these two bytes, and this ending. With the table at this position,
# the script has to give this exit code and these replies.
CASES = [
    (b"a ", CHARGE, 2, 0, b"ready 2\nok 3\n"),
    (b"  ", b"get 0" + CHARGE, 2, 0, b"ready 2\nok 3\n"),
    (b"\0\xff", CHARGE, 1, 1, b"ready 1\nrefused 2: the line is too long\nok 3\n"),
    (b"aa", b"", 1, 1, b"ready 1\nrefused: the input ended in the middle of this line\n"),
    (b"aa", b"", 2, 2, b""),
]


def resume(folder, position):
    """Returns the exit code, the replies, and the most kilobytes that any of its programs took."""
    subtable("create", folder)
    subtable("apply", folder, requests=b"join +1\n" + b"\n" * (position - 1))
    command = ["timeout", str(MAX_SECONDS), "sh", "resume.sh", folder, "requests", "0"]
    with subprocess.Popen(command, stdout=subprocess.PIPE, stderr=subprocess.DEVNULL) as process:
        replies = process.stdout.read()
        _, status, usage = os.wait4(process.pid, 0)
    return os.waitstatus_to_exitcode(status), replies, usage.ru_maxrss


def main():
    install()
    for number, (filler, ending, position, *expected) in enumerate(CASES):
        peaks = []
        for megabytes in (1, 200):
            with open("requests", "wb") as requests:
                requests.writelines([b"join +1\n", *[filler * 500_000] * megabytes, ending])
            *outcome, peak = resume(f"t{number}-{megabytes}", position)
            assert outcome == expected, (number, megabytes, outcome)
            peaks.append(peak)

        assert peaks[1] - peaks[0] < 5_000, (number, peaks)


main()
