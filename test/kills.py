#!/usr/bin/env python3
"""Kills the built program at random moments, and resumes as README.md tells a client to.

After each kill, the table has to be what a plain model makes of the committed updates, and the
log has to be within its budget.
"""
import copy
import os
import random
import subprocess
import threading
import time

PROGRAM = os.environ["PROGRAM"]
BUDGET = 36_000
SUBSCRIBERS = 500
KILLS = 40


def run(*arguments):
    return subprocess.run([PROGRAM, *arguments], check=True, capture_output=True, text=True).stdout


def make_update(model, rng):
    """Makes a random update to the model, and returns its line and why it's refused, if it is.

    About one in ten names a subscriber who isn't there. There are few spare numbers, so each keeps
    changing hands.
    """
    first, second = rng.sample(range(SUBSCRIBERS), 2)
    kind = rng.choice(["swap", "swap", "increment", "increment", "renumber", "leave"])
    if rng.random() < 0.1:
        return f"{rng.choice(['swap', 'increment'])} {SUBSCRIBERS} {second}", "no such subscriber"

    row, other = model["rows"][first], model["rows"][second]
    free = model["free"]
    name = f"+{row[0]}" if row[0] and rng.random() < 0.5 else first
    if not row[0] and kind != "increment":
        row[0] = free.pop(rng.randrange(len(free)))
        return f"rejoin {name} +{row[0]}", None
    if not row[0] or (kind == "swap" and not other[0]):
        return f"{kind} {name} {second}", "that subscriber has left"

    if kind == "swap":
        row[0], other[0] = other[0], row[0]
    elif kind == "increment":
        row[1] += second
    else:
        free.append(row[0])
        row[0] = free.pop(0) if kind == "renumber" else None
        return (f"renumber {name} +{row[0]}" if row[0] else f"leave {name}"), None
    return f"{kind} {name} {second}", None


def make_updates(model, seed, count):
    rng = random.Random(seed)
    return [make_update(model, rng) for _ in range(count)]


def reply_to(update, position):
    return f"refused {position}: {update[1]}" if update[1] else f"ok {position}"


def dump_of(model):
    return "".join(
        f"{id} {f'+{number}' if number else 'left'} {counter}\n"
        for id, (number, counter) in enumerate(model["rows"])
    )


def feed(pipe, updates):
    try:
        for at in range(0, len(updates), 37):
            pipe.write("".join(f"{line}\n" for line, _ in updates[at:at + 37]).encode())
    except BrokenPipeError:
        pass


def apply_until_killed(updates, position, rng):
    """Returns the last position that was acknowledged."""
    with subprocess.Popen(
        [PROGRAM, "apply", "t"],
        bufsize=0, stdin=subprocess.PIPE, stdout=subprocess.PIPE, stderr=subprocess.DEVNULL,
    ) as process:
        feeder = threading.Thread(target=feed, args=(process.stdin, updates))
        feeder.start()
        replies = b"".join(process.stdout.readline() for _ in range(rng.randrange(1, 1000)))
        time.sleep(rng.random() * 0.01)
        process.kill()
        replies += process.stdout.read()
        feeder.join()

    ready, *answers = replies.decode().split("\n")[:-1]
    assert ready == f"ready {position}", ready
    assert answers == [reply_to(updates[n], position + 1 + n) for n in range(len(answers))]
    return position + len(answers)


def main():
    rng = random.Random(1)
    model = {"rows": [[1000 + n, 0] for n in range(SUBSCRIBERS)], "free": [1, 2, 3]}
    run("create", "t", "--log-budget", str(BUDGET), "--section-rows", "16")
    joins = "".join(f"join +{number}\n" for number, _ in model["rows"])
    subprocess.run([PROGRAM, "apply", "t"], input=joins.encode(), check=True, capture_output=True)

    position, completed_swaps = SUBSCRIBERS, 0
    for seed in range(KILLS):
        updates = make_updates(copy.deepcopy(model), seed, 10_000)
        acknowledged = apply_until_killed(updates, position, rng)
        log_bytes = sum(file.stat().st_size for file in os.scandir("t") if file.name[:4] == "log.")
        assert log_bytes <= BUDGET, log_bytes

        report = run("recover", "t", "--details")
        completed_swaps += report.count("completed by giving")
        recovered = int(report.split()[-1])
        assert acknowledged <= recovered <= position + len(updates), (acknowledged, recovered)
        make_updates(model, seed, recovered - position)
        position = recovered
        assert run("dump", "t") == dump_of(model)

    assert completed_swaps > 0, "no swap fell between the copies of its two sections"


main()
