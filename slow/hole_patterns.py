#!/usr/bin/env python3
"""Plans the largest job for each way of spacing holes and of changing lengths, and fails on a timeout.

It takes a few minutes, so the gate doesn't run it. After `stet build`, run it from the project's top:

    PORT=8090 PROGRAM=$PWD/tmp/main slow/hole_patterns.py [SEED]
"""
import itertools
import os
import random
import sys
import tempfile

sys.path.append(os.path.join(os.path.dirname(os.path.abspath(__file__)), "..", "test"))
from client import MAX_PARTS, plan_revision, signed_in_to_server

MAX_HOLES = 100
rng = random.Random(sys.argv[1] if len(sys.argv) > 1 else "0")


def evenly(length, pitch):
    return list(range(pitch // 2, length, pitch))[:MAX_HOLES]


def with_a_stray_at_each_end(length, pitch):
    holes = evenly(length - pitch, pitch)[: MAX_HOLES - 2]
    return [rng.randrange(1, holes[0])] + holes + [holes[-1] + rng.randrange(1, pitch)]


def with_some_left_out(length, pitch):
    return [hole for hole in evenly(length, pitch) if rng.random() < 0.95]


def in_pairs(length, pitch):
    return sorted(hole + step for hole in evenly(length - 60, 2 * pitch)[:50] for step in (0, 60))


def scattered(length, pitch):
    return sorted(rng.sample(range(1, length), min(MAX_HOLES, length // pitch)))


# The share of its length that each bar keeps, and how many times closer its holes then are.
CHANGES = [(0.99, 1), (0.7, 1), (0.3, 1), (0.3, 2), (0.1, 5)]
SPACINGS = [evenly, with_a_stray_at_each_end, with_some_left_out, in_pairs, scattered]

with tempfile.TemporaryDirectory() as folder:
    os.chdir(folder)
    with signed_in_to_server():
        for spacing, (share, closer) in itertools.product(SPACINGS, CHANGES):
            pitch = closer * rng.randrange(60, 480 // closer, 2)
            lengths = rng.sample(range(95 * pitch, 95 * pitch + 4000), MAX_PARTS)
            made = [(length, spacing(length, pitch)) for length in lengths]
            shorter = [int(length * share) for length in lengths]
            wanted = [(length, spacing(length, pitch // closer)) for length in shorter]
            plan_revision(f"{spacing.__name__}, {pitch} mm, {share}, {closer}", made, wanted, quantity=3)
