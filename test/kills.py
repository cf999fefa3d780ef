#!/usr/bin/env python3
"""Kills the built program at random moments, and resumes as README.md tells a client to.

After each kill, the table has to be what a plain model makes of the committed updates, and the
log has to be within its budget.
"""
import os
import random
import subprocess
import threading
import time

PROGRAM = os.environ["PROGRAM"]
BUDGET = 36_000
SUBSCRIBERS = 500
KILLS = 40


def run(*arguments):
    return subprocess.run([PROGRAM, *arguments], check=True, capture_output=True, text=True).stdout


def random_update(rng):
    """About one in ten names a subscriber who isn't there, and is refused."""
    first, second = rng.sample(range(SUBSCRIBERS), 2)
    if rng.random() < 0.1:
        first = SUBSCRIBERS
    return ("swap", first, second) if rng.random() < 0.5 else ("increment", first, second)


def apply_to_model(model, update):
    kind, first, second = update
    if first == SUBSCRIBERS:
        return
    if kind == "swap":
        model[first][0], model[second][0] = model[second][0], model[first][0]
    else:
        model[first][1] += second


def reply_to(update, position):
    is_refused = update[1] == SUBSCRIBERS
    return f"refused {position}: no such subscriber" if is_refused else f"ok {position}"


def feed(pipe, updates):
    try:
        for at in range(0, len(updates), 37):
            pipe.write("".join("%s %d %d\n" % update for update in updates[at:at + 37]).encode())
    except BrokenPipeError:
        pass


def apply_until_killed(updates, position, rng):
    """Returns the last position that was acknowledged."""
    with subprocess.Popen(
        [PROGRAM, "apply", "t"],
        bufsize=0, stdin=subprocess.PIPE, stdout=subprocess.PIPE, stderr=subprocess.DEVNULL,
    ) as process:
        feeder = threading.Thread(target=feed, args=(process.stdin, updates))
        feeder.start()
        replies = b"".join(process.stdout.readline() for _ in range(rng.randrange(1, 1000)))
        time.sleep(rng.random() * 0.01)
        process.kill()
        replies += process.stdout.read()
        feeder.join()

    ready, *answers = replies.decode().split("\n")[:-1]
    assert ready == f"ready {position}", ready
    assert answers == [reply_to(updates[n], position + 1 + n) for n in range(len(answers))]
    return position + len(answers)


def main():
    rng = random.Random(1)
    model = [[1000 + n, 0] for n in range(SUBSCRIBERS)]
    run("create", "t", "--log-budget", str(BUDGET), "--section-rows", "16")
    joins = "".join(f"join +{number}\n" for number, _ in model)
    subprocess.run([PROGRAM, "apply", "t"], input=joins.encode(), check=True, capture_output=True)

    position, completed_swaps = SUBSCRIBERS, 0
    for _ in range(KILLS):
        updates = [random_update(rng) for _ in range(10_000)]
        acknowledged = apply_until_killed(updates, position, rng)
        log_bytes = sum(file.stat().st_size for file in os.scandir("t") if file.name[:4] == "log.")
        assert log_bytes <= BUDGET, log_bytes

        report = run("recover", "t", "--details")
        completed_swaps += report.count("completed by giving")
        recovered = int(report.split()[-1])
        assert acknowledged <= recovered <= position + len(updates), (acknowledged, recovered)
        for update in updates[:recovered - position]:
            apply_to_model(model, update)
        position = recovered
        assert run("dump", "t") == "".join(f"{n} +{row[0]} {row[1]}\n" for n, row in enumerate(model))

    assert completed_swaps > 0, "no swap fell between the copies of its two sections"


main()
