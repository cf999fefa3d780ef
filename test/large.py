#!/usr/bin/env python3
"""Runs a million subscribers and two million updates through the built program, then refusals
and moves.

The log goes round its 16 MiB budget several times. Pass another number of subscribers to time that.
"""
import os
import random
import subprocess
import sys
import time

PROGRAM = os.environ["PROGRAM"]
BUDGET = 16 << 20
SUBSCRIBERS = int(sys.argv[1]) if len(sys.argv) > 1 else 1_000_000


def timed(*arguments, stdin=None, exit_code=0):
    began = time.monotonic()
    ran = subprocess.run([PROGRAM, *arguments], stdin=stdin, capture_output=True)
    assert ran.returncode == exit_code, ran.stderr
    print(f"{arguments[0]} took {time.monotonic() - began:.2f} s")
    return ran.stdout.decode()


def dump_of(numbers, counters):
    return "".join(f"{n} +{numbers[n]} {counters[n]}\n" for n in range(SUBSCRIBERS))


def check_table(position, rows):
    log_bytes = sum(file.stat().st_size for file in os.scandir("t") if file.name[:4] == "log.")
    assert log_bytes <= BUDGET, log_bytes
    assert timed("recover", "t").endswith(f"recovered to position {position}\n")
    assert timed("dump", "t") == rows


def main():
    rng = random.Random(2)
    numbers = [447_000_000_000 + n for n in range(SUBSCRIBERS)]
    counters = [0] * SUBSCRIBERS
    with open("requests", "w") as requests:
        requests.writelines(f"join +{number}\n" for number in numbers)
        for _ in range(SUBSCRIBERS):
            first = rng.randrange(SUBSCRIBERS)
            second = (first + rng.randrange(1, SUBSCRIBERS)) % SUBSCRIBERS
            requests.write(f"swap {first} {second}\nincrement {second} {first}\n")
            numbers[first], numbers[second] = numbers[second], numbers[first]
            counters[second] += first

    timed("create", "t", "--log-budget", str(BUDGET))
    with open("requests") as requests:
        assert timed("apply", "t", stdin=requests).endswith(f"\nok {3 * SUBSCRIBERS}\n")

    expected = dump_of(numbers, counters)
    check_table(3 * SUBSCRIBERS, expected)

    with open("requests", "w") as requests:
        requests.writelines(f"join +{number}\n\n" for number in numbers)
    with open("requests") as requests:
        replies = timed("apply", "t", stdin=requests, exit_code=1)
    assert replies.count("\nrefused ") == 2 * SUBSCRIBERS
    check_table(5 * SUBSCRIBERS, expected)

    with open("requests", "w") as requests:
        for giver in range(SUBSCRIBERS):
            taker = (giver + rng.randrange(1, SUBSCRIBERS)) % SUBSCRIBERS
            amount = counters[giver] if giver % 2 else counters[giver] // 3
            requests.write(f"move +{numbers[giver]} {taker} {'all' if giver % 2 else amount}\n")
            counters[giver] -= amount
            counters[taker] += amount
    with open("requests") as requests:
        replies = timed("apply", "t", stdin=requests)
    assert replies.endswith(f"\nok {6 * SUBSCRIBERS} moved {amount}\n")
    check_table(6 * SUBSCRIBERS, dump_of(numbers, counters))


main()
