"""Starts the built server and calls it, for the scripts here and in slow/.

This has no #! line, so it isn't run as a test.
"""
import contextlib
import http.client
import json
import os
import subprocess
import time
import uuid

PORT = int(os.environ["PORT"])
ADMIN = {"email": "admin@example.com", "password": "a-long-password"}
MAX_PARTS = 1000
MAX_QUANTITY = 9999
headers = {"content-type": "application/json", "origin": f"http://127.0.0.1:{PORT}"}


def call(export, **arguments):
    connection = http.client.HTTPConnection("127.0.0.1", PORT, timeout=60)
    once = {**headers, "idempotency-key": str(uuid.uuid4())}
    connection.request("POST", f"/_calls/{export}", json.dumps(arguments), once)
    reply = connection.getresponse()
    body = reply.read()
    connection.close()
    assert reply.status == 200, (export, reply.status, body[:300])
    if cookie := reply.getheader("set-cookie"):
        headers["cookie"] = cookie.split(";")[0]
    return json.loads(body)


def sign_in():
    for _ in range(200):
        try:
            return call("account/sign_in", **ADMIN)
        except ConnectionRefusedError:
            time.sleep(0.1)
    raise TimeoutError("the server didn't start")


@contextlib.contextmanager
def signed_in_to_server():
    settings = {**os.environ, "ADMIN_EMAIL": ADMIN["email"], "ADMIN_PASSWORD": ADMIN["password"]}
    with open("server.log", "w") as log:
        server = subprocess.Popen([os.environ["PROGRAM"]], env=settings, stdout=log, stderr=log)
        try:
            sign_in()
            yield
        finally:
            server.terminate()
            server.wait()


def row(number, length, holes, quantity):
    return f"Part {number},IPE200,{length},{';'.join(map(str, holes))},{quantity}"


def issue(job, bars, quantity):
    rows = [row(number, *bar, quantity) for number, bar in enumerate(bars)]
    listed = [marked["part"] for marked in call("parts/list", job_id=job)]
    call("parts/paste", job_id=job, text="\n".join(rows), seen=listed)
    call("checking/issue", seen=call("checking/proposal", job_id=job)["version"], note="")


def plan_revision(name, made, wanted, quantity, wanted_quantity=None):
    job = call("jobs/add", name=name)
    issue(job, made, quantity)
    for pile in call("shop/worklist", job_id=job)["piles"]:
        call("shop/record", seen=pile, operation="made", count=quantity)
    issue(job, wanted, wanted_quantity or quantity)

    started = time.monotonic()
    plan = call("shop/worklist", job_id=job)["plan"]
    print(f"{name}: planned in {time.monotonic() - started:.2f} s")
    return plan
