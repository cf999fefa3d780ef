#!/usr/bin/env python3
"""Runs README.md's examples in order. Each command has to print just what's shown below it."""
import re
import subprocess
import textwrap

import readme

# A command goes on to the next line after a \ or a |. What it prints ends at the next command.
EXAMPLE = re.compile(r"^    \$ ((?:.*[\\|]\n)*.*)\n((?:    [^$].*\n)*)", re.MULTILINE)


def main():
    readme.install()
    examples = EXAMPLE.findall(readme.TEXT)
    assert len(examples) == readme.TEXT.count("    $ ") > 0
    for command, shown in examples:
        printed = subprocess.getoutput(command)
        assert printed.splitlines() == textwrap.dedent(shown).splitlines(), (command, printed)


main()
