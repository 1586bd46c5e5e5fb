#!/usr/bin/env python3
"""Runs the largest jobs through the built server, and revises every part after it has been made."""
from client import MAX_PARTS, MAX_QUANTITY, call, issue, plan_revision, signed_in_to_server


def check_revision(name, bar, shortest, shortened_by):
    lengths = range(shortest, shortest + 2 * MAX_PARTS, 2)
    wanted = [bar(length - shortened_by) for length in lengths]
    plan = plan_revision(name, [bar(length) for length in lengths], wanted, quantity=1)
    assert sum(batch["count"] for batch in plan["batches"]) == MAX_PARTS
    assert sum(line["scrap"] + line["make"] for line in plan["lines"]) == 0


def check_a_millimeter_outweighs_any_work():
    """Each made bar i can become wanted bar i by 3 cuts and holes, or bar i + 1 by 99, and no other.

    There's one wanted bar too many. The first is the shortest, by 1 mm from the last, and making it
    new takes every made bar the hard way.
    """
    near_end = list(range(100, 196))
    lengths = [48_998] + [49_000] * (MAX_PARTS - 2) + [48_999]
    made = [(50_000, near_end + [2000, 4000 + i]) for i in range(MAX_PARTS - 1)]
    wanted = [(length, near_end + [1000, 2000, 2999 + i, 4000 + i]) for i, length in enumerate(lengths)]
    plan = plan_revision("Chain of swaps", made, wanted, MAX_QUANTITY)

    steel = sum(line["make"] * line["design"]["shape"]["length"] for line in plan["lines"])
    assert steel == lengths[0] * MAX_QUANTITY, steel
    assert [len(batch["steps"]["drill"]) for batch in plan["batches"]] == [98] * len(made)


def check_split_beams():
    made = [(length, []) for length in range(12_000, 12_500)]
    wanted = [(length, []) for length in range(2000, 3000)]
    plan = plan_revision("Split beams", made, wanted, MAX_QUANTITY)
    assert sum(line["scrap"] + line["make"] for line in plan["lines"]) == 0


def check_the_most_pieces():
    """Every bar is cut differently, into 100 pieces that each have 100 holes."""
    made = [(50_000 - i, []) for i in range(MAX_PARTS)]
    wanted = [(480 - i // 100, [*range(1, 100), 100 + i % 100]) for i in range(MAX_PARTS)]
    plan = plan_revision("Bars cut into 100", made, wanted, quantity=1, wanted_quantity=100)
    assert [len(cutting["pieces"]) for cutting in plan["cuttings"]] == [100] * MAX_PARTS


def check_the_most_ties():
    """Any of 2,000 spare marks fits any of 1,000 missing ones, by one cut. A step leaves the rest alone."""
    job = call("jobs/add", name="All tied")
    for shortest in (8000, 9000):
        issue(job, [(shortest + i, []) for i in range(MAX_PARTS)], quantity=3)
        for pile in call("shop/worklist", job_id=job)["piles"]:
            if pile["on_hand"] == 0:
                call("shop/record", seen=pile, operation="made", count=3)
    issue(job, [(5000 + i, []) for i in range(MAX_PARTS)], quantity=5)

    before = call("shop/worklist", job_id=job)
    batches = before["plan"]["batches"]
    step = batches.pop(len(batches) // 2)
    pile = next(pile for pile in before["piles"] if pile["mark"] == step["from"]["mark"])
    call("shop/record", seen=pile, operation={"reworked": step["to"]["mark"]}, count=step["count"])
    assert call("shop/worklist", job_id=job)["plan"]["batches"] == batches


def bolted(length):
    return length, [50, 120, length - 120, length - 50]


def perforated(length):
    return length, range(100, 10_001, 100)


def punched_all_along(length):
    return length, range(100, length - 50, 320)


with signed_in_to_server():
    check_revision("Bolted beams", bolted, shortest=4000, shortened_by=201)
    check_revision("Perforated rails", perforated, shortest=12_000, shortened_by=1)
    check_revision("Rails cut to a third", punched_all_along, shortest=30_000, shortened_by=62 * 320)
    check_a_millimeter_outweighs_any_work()
    check_split_beams()
    check_the_most_pieces()
    check_the_most_ties()
