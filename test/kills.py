#!/usr/bin/env python3
"""Kills the built program at random moments, and resumes as README.md tells a client to.

After each kill, the table has to be what a plain model makes of the committed updates, and the
log has to be within its budget.
"""
import copy
import os
import random
import re
import subprocess
import threading
import time

PROGRAM = os.environ["PROGRAM"]
BUDGET = 36_000
SUBSCRIBERS = 500
SECTION_ROWS = 16
KILLS = 40
OK = "ok {position}"


def run(*arguments):
    return subprocess.run([PROGRAM, *arguments], check=True, capture_output=True, text=True).stdout


def refused(reason):
    return "refused {position}: " + reason


def make_move(giver, taker, rng):
    """Returns the word for the amount, and the reply. One that's too large is too large by 1."""
    word = rng.choice(["all", giver[1] + 1, rng.randint(0, giver[1]), rng.randint(0, giver[1])])
    amount = giver[1] if word == "all" else word
    if amount > giver[1]:
        return word, refused("the counter is too small")

    giver[1] -= amount
    taker[1] += amount
    return word, f"{OK} moved {amount}"


def make_update(model, rng):
    """Makes a random update to the model, and returns its line and the form of its reply.

    About one in ten names a subscriber who isn't there. There are few spare numbers, so each keeps
    changing hands.
    """
    first, second = rng.sample(range(SUBSCRIBERS), 2)
    kind = rng.choice(["swap", "swap", "increment", "increment", "renumber", "leave", "move"])
    if rng.random() < 0.1:
        line = f"{rng.choice(['swap', 'increment'])} {SUBSCRIBERS} {second}"
        return line, refused("no such subscriber")

    row, other = model["rows"][first], model["rows"][second]
    free = model["free"]
    name = f"+{row[0]}" if row[0] and rng.random() < 0.5 else first
    if kind == "move":
        if not row[0] or not other[0]:
            return f"move {name} {second} all", refused("that subscriber has left")
        word, reply = make_move(row, other, rng)
        return f"move {name} {second} {word}", reply

    if not row[0] and kind != "increment":
        row[0] = free.pop(rng.randrange(len(free)))
        return f"rejoin {name} +{row[0]}", OK
    if not row[0] or (kind == "swap" and not other[0]):
        return f"{kind} {name} {second}", refused("that subscriber has left")

    if kind == "swap":
        row[0], other[0] = other[0], row[0]
    elif kind == "increment":
        row[1] += second
    else:
        free.append(row[0])
        row[0] = free.pop(0) if kind == "renumber" else None
        return (f"renumber {name} +{row[0]}" if row[0] else f"leave {name}"), OK
    return f"{kind} {name} {second}", OK


def make_updates(model, seed, count):
    rng = random.Random(seed)
    return [make_update(model, rng) for _ in range(count)]


def reply_to(update, position):
    return update[1].format(position=position)


def count_split_moves(report):
    """Checks what the report says of each move, and counts those that had just one side copied."""
    copied_at = [int(position) for position in re.findall(r"copied at position (\d+)", report)]
    moves = re.findall(r"record (\d+) \(move (\d+) (\d+) \d+\): (.*)", report)
    split = 0
    for position, giver, taker, outcome in moves:
        sections = [int(id) // SECTION_ROWS for id in (giver, taker)]
        has_side = [at < len(copied_at) and copied_at[at] >= int(position) for at in sections]
        assert outcome == ("already there" if all(has_side) else "applied"), (position, outcome)
        split += has_side[0] != has_side[1]
    return split


def dump_of(model):
    return "".join(
        f"{id} {f'+{number}' if number else 'left'} {counter}\n"
        for id, (number, counter) in enumerate(model["rows"])
    )


def feed(pipe, updates):
    try:
        for at in range(0, len(updates), 37):
            pipe.write("".join(f"{line}\n" for line, _ in updates[at:at + 37]).encode())
    except BrokenPipeError:
        pass


def apply_until_killed(updates, position, rng):
    """Returns the last position that was acknowledged."""
    with subprocess.Popen(
        [PROGRAM, "apply", "t"],
        bufsize=0, stdin=subprocess.PIPE, stdout=subprocess.PIPE, stderr=subprocess.DEVNULL,
    ) as process:
        feeder = threading.Thread(target=feed, args=(process.stdin, updates))
        feeder.start()
        replies = b"".join(process.stdout.readline() for _ in range(rng.randrange(1, 1000)))
        time.sleep(rng.random() * 0.01)
        process.kill()
        replies += process.stdout.read()
        feeder.join()

    ready, *answers = replies.decode().split("\n")[:-1]
    assert ready == f"ready {position}", ready
    assert answers == [reply_to(updates[n], position + 1 + n) for n in range(len(answers))]
    return position + len(answers)


def main():
    rng = random.Random(1)
    model = {"rows": [[1000 + n, 0] for n in range(SUBSCRIBERS)], "free": [1, 2, 3]}
    run("create", "t", "--log-budget", str(BUDGET), "--section-rows", str(SECTION_ROWS))
    joins = "".join(f"join +{number}\n" for number, _ in model["rows"])
    subprocess.run([PROGRAM, "apply", "t"], input=joins.encode(), check=True, capture_output=True)

    position, completed_swaps, split_moves = SUBSCRIBERS, 0, 0
    for seed in range(KILLS):
        updates = make_updates(copy.deepcopy(model), seed, 10_000)
        acknowledged = apply_until_killed(updates, position, rng)
        log_bytes = sum(file.stat().st_size for file in os.scandir("t") if file.name[:4] == "log.")
        assert log_bytes <= BUDGET, log_bytes

        report = run("recover", "t", "--details")
        completed_swaps += report.count("completed by giving")
        split_moves += count_split_moves(report)
        recovered = int(report.split()[-1])
        assert acknowledged <= recovered <= position + len(updates), (acknowledged, recovered)
        make_updates(model, seed, recovered - position)
        position = recovered
        assert run("dump", "t") == dump_of(model)

    assert completed_swaps > 0, "no swap fell between the copies of its two sections"
    assert split_moves > 0, "no move fell between the copies of its two sections"


main()
