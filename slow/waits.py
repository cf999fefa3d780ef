#!/usr/bin/env python3
"""Measures how long a batch of updates waits for its replies, for the figures in README.md.

Usage: slow/waits.py PROGRAM [BUDGET [UPDATES]]

It fills a table to ten million subscribers, and then sends increments and swaps. The times depend
on the machine and its disk, so it only prints them. The table is kept under $TMPDIR.
"""
import random
import statistics
import subprocess
import sys
import tempfile
import time

PROGRAM = sys.argv[1]
BUDGET = sys.argv[2] if len(sys.argv) > 2 else "64M"
UPDATES = int(sys.argv[3]) if len(sys.argv) > 3 else 3_000_000
SUBSCRIBERS = 10_000_000
BATCH = 500


def wait_for_batch(process, requests):
    """Returns the milliseconds from sending the requests until the last reply."""
    began = time.perf_counter()
    process.stdin.write(requests)
    replies = b""
    while replies.count(b"\n") < BATCH:
        piece = process.stdout.read(1 << 16)
        assert piece, "apply has stopped"
        replies += piece

    waited = time.perf_counter() - began
    assert replies.count(b"ok ") == BATCH, replies
    return waited * 1000


def measure(process, name, count, request):
    waits = []
    for done in range(0, count, BATCH):
        requests = "".join(request(n) for n in range(done, done + BATCH)).encode()
        waits.append((wait_for_batch(process, requests), done))

    worst = ", ".join(f"{ms:.0f} ms after {done:,}" for ms, done in sorted(waits, reverse=True)[:4])
    print(f"{name}: median {statistics.median(ms for ms, _ in waits):.1f} ms; worst {worst}")


def main():
    rng = random.Random(3)

    def increment_or_swap(n):
        first = rng.randrange(SUBSCRIBERS)
        second = (first + rng.randrange(1, SUBSCRIBERS)) % SUBSCRIBERS
        return f"swap {first} {second}\n" if n % 2 else f"increment {first} 1\n"

    with tempfile.TemporaryDirectory() as folder:
        subprocess.run([PROGRAM, "create", folder, "--log-budget", BUDGET], check=True)
        with subprocess.Popen(
            [PROGRAM, "apply", folder],
            bufsize=0, stdin=subprocess.PIPE, stdout=subprocess.PIPE, stderr=subprocess.DEVNULL,
        ) as process:
            assert process.stdout.readline() == b"ready 0\n"
            measure(process, "joins", SUBSCRIBERS, lambda n: f"join +{447_000_000_000 + n}\n")
            measure(process, "increments and swaps", UPDATES, increment_or_swap)


main()
