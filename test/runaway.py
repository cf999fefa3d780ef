#!/usr/bin/env python3
"""Has README.md's script for resuming pass a runaway line, which has to take just seconds."""
import os
import pathlib
import subprocess

README = (pathlib.Path(__file__).resolve().parent.parent / "README.md").read_text()
SCRIPT = README.split("```sh\n")[1].split("```")[0]
MAX_SECONDS = 30


def subtable(*arguments, stdin=subprocess.DEVNULL):
    return subprocess.run(["./subtable", *arguments], stdin=stdin, capture_output=True).stdout


def main():
    os.symlink(os.environ["PROGRAM"], "subtable")
    pathlib.Path("resume.sh").write_text(SCRIPT)
    pathlib.Path("requests").write_bytes(b"join +1\n" + b"a " * 100_000_000 + b"\n")
    subtable("create", "t")
    with open("requests", "rb") as requests:
        subtable("apply", "t", stdin=requests)
    with open("requests", "ab") as requests:
        requests.write(b"increment 0 5\n")

    command = ["timeout", str(MAX_SECONDS), "sh", "resume.sh", "t", "requests", "0"]
    resumed = subprocess.run(command, capture_output=True)
    assert (resumed.returncode, resumed.stdout) == (0, b"ready 2\nok 3\n"), resumed


main()
