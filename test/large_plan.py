#!/usr/bin/env python3
"""Gives the built server a whole distribution's worth of packages, and reads the plan back."""
import datetime
import json
import os
import subprocess
import time
import urllib.request
import uuid

VERSION_COUNT = 5_000
EDITION_COUNT = 4
URL = os.environ["URL"].rstrip("/")
LEAD = {"email": "lead@example.com", "password": "a-password"}

client = urllib.request.build_opener(
    urllib.request.ProxyHandler({}), urllib.request.HTTPCookieProcessor()
)


def call(export, **arguments):
    headers = {"content-type": "application/json", "idempotency-key": str(uuid.uuid4())}
    request = urllib.request.Request(f"{URL}/_calls/{export}", json.dumps(arguments).encode(), headers)
    return json.load(client.open(request, timeout=30))


def wait_for_server():
    for _ in range(200):
        try:
            return client.open(f"{URL}/healthz")
        except OSError:
            time.sleep(0.1)
    raise TimeoutError("the server didn't start")


def check_large_plan():
    call("account/sign_in", **LEAD)
    year = datetime.date.today().year
    lines = "\n".join(f"package{n} 1.0 {year}-{n % 12 + 1:02}" for n in range(VERSION_COUNT))
    for n in range(EDITION_COUNT):
        edition_id = call("editions/add", name=f"Edition {n}", promised_until=f"{year + n + 1}-06")
        assert call("pasted_lists/add", edition_id=edition_id, list=lines) == VERSION_COUNT

    versions = call("plans/current")["versions"]
    assert [it["package"] for it in versions] == [f"package{n}" for n in range(VERSION_COUNT)]
    assert all(len(it["editions"]) == EDITION_COUNT for it in versions)


settings = {**os.environ, "ADMIN_EMAIL": LEAD["email"], "ADMIN_PASSWORD": LEAD["password"]}
with subprocess.Popen([os.environ["PROGRAM"]], env=settings) as server:
    try:
        wait_for_server()
        check_large_plan()
    finally:
        server.terminate()
