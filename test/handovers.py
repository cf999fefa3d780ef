#!/usr/bin/env python3
"""Passes numbers from hand to hand in the built program, naming subscribers by number.

Memory and the files mustn't grow with the rounds, and a search of the table for each owner would
never finish. Pass other numbers of subscribers and rounds to time those.
"""
import os
import subprocess
import sys
import threading
import time

PROGRAM = os.environ["PROGRAM"]
BUDGET = 4 << 20
SUBSCRIBERS, ROUNDS = map(int, sys.argv[1:3]) if len(sys.argv) > 1 else (200_000, 8)
REQUESTS_PER_ROUND = 4 * SUBSCRIBERS


def number(id, round):
    """What the subscriber owns after so many rounds. Nobody has had it before."""
    return f"+{447_000_000_000 + round * SUBSCRIBERS + id}"


def one_round(round):
    """Each subscriber is charged once, and borrows +1 on the way to their next number."""
    for id in range(SUBSCRIBERS):
        yield (f"renumber {number(id, round)} +1\nincrement +1 {id}\nleave +1\n"
               f"rejoin {id} {number(id, round + 1)}\n")


def exchange(process, requests, count):
    def feed():
        process.stdin.writelines(requests)
        process.stdin.flush()

    feeder = threading.Thread(target=feed, daemon=True)
    feeder.start()
    for _ in range(count):
        reply = process.stdout.readline()
        assert reply.startswith("ok "), reply
    feeder.join()


def peak_kilobytes(process):
    with open(f"/proc/{process.pid}/status") as status:
        return next(int(line.split()[1]) for line in status if line.startswith("VmHWM:"))


def main():
    subprocess.run([PROGRAM, "create", "t", "--log-budget", str(BUDGET)], check=True)
    peaks = []
    with subprocess.Popen(
        [PROGRAM, "apply", "t"],
        text=True, stdin=subprocess.PIPE, stdout=subprocess.PIPE, stderr=subprocess.DEVNULL,
    ) as process:
        try:
            assert process.stdout.readline() == "ready 0\n"
            exchange(process, (f"join {number(id, 0)}\n" for id in range(SUBSCRIBERS)), SUBSCRIBERS)
            for round in range(ROUNDS):
                began = time.monotonic()
                exchange(process, one_round(round), REQUESTS_PER_ROUND)
                peaks.append(peak_kilobytes(process))
                print(f"round {round} took {time.monotonic() - began:.2f} s, and {peaks[-1]:,} KB")
        finally:
            process.kill()

    # A leak of one byte for each request would break this.
    assert (peaks[-1] - peaks[0]) * 1024 < (ROUNDS - 1) * REQUESTS_PER_ROUND, peaks

    # There's room for the log, the snapshot and the next one.
    file_bytes = sum(file.stat().st_size for file in os.scandir("t"))
    assert file_bytes <= BUDGET + 2 * 17 * SUBSCRIBERS, file_bytes

    dumped = subprocess.run([PROGRAM, "dump", "t"], check=True, capture_output=True, text=True)
    rows = (f"{id} {number(id, ROUNDS)} {id * ROUNDS}\n" for id in range(SUBSCRIBERS))
    assert dumped.stdout == "".join(rows)


main()
