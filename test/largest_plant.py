#!/usr/bin/env python3
"""Searches the marks of 100 full jobs in the built server, for the drawing office and for the shop.

Every part has its own shape, and its own name. Names are as long as they may be.
"""
import os
import re
import time

from client import MAX_PARTS, call, signed_in_to_server

JOBS = 100
MAX_HOLES = 100


def job_name(job):
    return f"Job {job:03} ".ljust(80, "ä")


def part_name(number):
    return f"Part n{number:06} ".ljust(60, "ö")


def issue_job(job):
    holes = ";".join(str(hole) for hole in range(100 + job, 100 + job + 100 * MAX_HOLES, 100))
    rows = [f"{part_name(job * MAX_PARTS + i)},IPE200,{30_000 + i},{holes},1" for i in range(MAX_PARTS)]
    job_id = call("jobs/add", name=job_name(job))
    call("parts/paste", job_id=job_id, text="\n".join(rows), seen=[])
    call("checking/issue", seen=call("checking/proposal", job_id=job_id)["version"], note="")


def sign_in_as_worker():
    worker = {"email": "sam@example.com", "password": "a-long-password"}
    call("people/invite", name="Sam", email=worker["email"], role="shop")
    for _ in range(200):
        with open("server.log") as log:
            if link := re.search(r"/reset#([\w.-]+)", log.read()):
                call("reset/set_password", code=link[1], password=worker["password"])
                return call("account/sign_in", **worker)
        time.sleep(0.1)
    raise TimeoutError("the invitation wasn't printed")


def check_search(search, total, numbers, sort="", page_size=25):
    """`numbers` are those of the parts whose marks should be on the first page."""
    query = {"search": search, "filter": "", "sort": sort, "page": 1, "page_size": page_size}
    started = time.monotonic()
    page = call("marks/list", query=query)
    print(f"  {search[:20]!r}: {time.monotonic() - started:.2f} s")

    assert page["total"] == total, page["total"]
    assert [row["design"]["mark"] for row in page["rows"]] == [number + 1 for number in numbers]
    for row, number in zip(page["rows"], numbers):
        listed = [{"job": job_name(number // MAX_PARTS), "name": part_name(number)}]
        assert row["parts"] == {"listed": listed, "more": 0}, row["parts"]


def check_searches(person):
    print(f"{person}:")
    everything = JOBS * MAX_PARTS
    check_search("", everything, range(25))
    check_search("n054321", 1, [54_321])
    check_search("job: n-054321 ipe-200", 1, [54_321])
    by_length = [job * MAX_PARTS + i for i in range(10) for job in range(JOBS)]
    check_search("part job ipe200", everything, by_length, sort="length", page_size=1000)


os.environ["SMTP"] = "log"  # so that the worker's invitation is printed
with signed_in_to_server():
    for job in range(JOBS):
        issue_job(job)
    check_searches("Drawing office")
    sign_in_as_worker()
    check_searches("Shop")
