#!/usr/bin/env python3
"""Runs the largest jobs through the built server, and revises every part after it has been made."""
import http.client
import json
import os
import subprocess
import time
import uuid

PORT = int(os.environ["PORT"])
ADMIN = {"email": "admin@example.com", "password": "a-long-password"}
MAX_PARTS = 1000
headers = {"content-type": "application/json", "origin": f"http://127.0.0.1:{PORT}"}


def call(export, **arguments):
    connection = http.client.HTTPConnection("127.0.0.1", PORT, timeout=60)
    once = {**headers, "idempotency-key": str(uuid.uuid4())}
    connection.request("POST", f"/_calls/{export}", json.dumps(arguments), once)
    reply = connection.getresponse()
    body = reply.read()
    connection.close()
    assert reply.status == 200, (export, reply.status, body[:300])
    if cookie := reply.getheader("set-cookie"):
        headers["cookie"] = cookie.split(";")[0]
    return json.loads(body)


def sign_in():
    for _ in range(200):
        try:
            return call("account/sign_in", **ADMIN)
        except ConnectionRefusedError:
            time.sleep(0.1)
    raise TimeoutError("the server didn't start")


def row(number, length, holes):
    return f"Part {number},IPE200,{length},{' '.join(map(str, holes))},1"


def issue(job, bars):
    rows = [row(number, *bar) for number, bar in enumerate(bars)]
    listed = [marked["part"] for marked in call("parts/list", job_id=job)]
    call("parts/paste", job_id=job, text="\n".join(rows), seen=listed)
    call("checking/issue", seen=call("checking/proposal", job_id=job)["version"], note="")


def check_revision(name, bar, shortest, shortened_by):
    lengths = range(shortest, shortest + 2 * MAX_PARTS, 2)
    job = call("jobs/add", name=name)
    issue(job, [bar(length) for length in lengths])
    for marked in call("parts/list", job_id=job):
        pile = {"job_id": job, "mark": marked["mark"], "revision": 1, "on_hand": 0}
        call("shop/record", seen=pile, operation="made", count=1)
    issue(job, [bar(length - shortened_by) for length in lengths])

    started = time.monotonic()
    plan = call("shop/worklist", job_id=job)["plan"]
    print(f"{name}: planned in {time.monotonic() - started:.2f} s")
    assert sum(batch["count"] for batch in plan["batches"]) == MAX_PARTS
    assert sum(line["scrap"] + line["make"] for line in plan["lines"]) == 0


def bolted(length):
    return length, [50, 120, length - 120, length - 50]


def perforated(length):
    return length, range(100, 10_001, 100)


def main():
    sign_in()
    check_revision("Bolted beams", bolted, shortest=4000, shortened_by=201)
    check_revision("Perforated rails", perforated, shortest=12_000, shortened_by=1)


settings = {**os.environ, "ADMIN_EMAIL": ADMIN["email"], "ADMIN_PASSWORD": ADMIN["password"]}
with open("server.log", "w") as log:
    server = subprocess.Popen([os.environ["PROGRAM"]], env=settings, stdout=log, stderr=log)
    try:
        main()
    finally:
        server.terminate()
        server.wait()
