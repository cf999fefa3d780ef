"""Sets up the working folder as README.md describes, for the scripts that try what it shows."""
import os
import pathlib
import subprocess

TEXT = (pathlib.Path(__file__).resolve().parent.parent / "README.md").read_text()


def install():
    """Puts the built program at ./subtable, and README.md's script for resuming at resume.sh."""
    os.symlink(os.environ["PROGRAM"], "subtable")
    _, from_script = TEXT.split("```sh\n")
    pathlib.Path("resume.sh").write_text(from_script.split("```")[0])


def subtable(*arguments, requests=b""):
    return subprocess.run(["./subtable", *arguments], input=requests, capture_output=True).stdout
