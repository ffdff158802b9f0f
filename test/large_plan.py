#!/usr/bin/env python3
"""Gives the built server a whole distribution's worth of packages, reads the plan back,
extends an edition on offers of all of them, and removes one that has as many again of its own.
Last, it offers that many versions with the longest names."""
import datetime
import json
import os
import re
import subprocess
import tempfile
import time
import urllib.request
import uuid

VERSION_COUNT = 5_000
EDITION_COUNT = 4
MAINTAINER_COUNT = 4
URL = os.environ["URL"].rstrip("/")
LEAD = {"email": "lead@example.com", "password": "a-password"}

client = urllib.request.build_opener(
    urllib.request.ProxyHandler({}), urllib.request.HTTPCookieProcessor()
)


def call(export, **arguments):
    headers = {"content-type": "application/json", "idempotency-key": str(uuid.uuid4())}
    body = json.dumps(arguments, ensure_ascii=False).encode()
    request = urllib.request.Request(f"{URL}/_calls/{export}", body, headers)
    return json.load(client.open(request, timeout=30))


def wait_for_server():
    for _ in range(200):
        try:
            return client.open(f"{URL}/healthz")
        except OSError:
            time.sleep(0.1)
    raise TimeoutError("the server didn't start")


def check_large_plan():
    call("account/sign_in", **LEAD)
    year = datetime.date.today().year
    lines = "\n".join(f"package{n} 1.0 {year}-{n % 12 + 1:02}" for n in range(VERSION_COUNT))
    for n in range(EDITION_COUNT):
        edition_id = call("editions/add", name=f"Edition {n}", promised_until=f"{year + n + 1}-06")
        assert call("pasted_lists/add", edition_id=edition_id, list=lines) == VERSION_COUNT

    versions = call("plans/current")["versions"]
    assert [it["package"] for it in versions] == [f"package{n}" for n in range(VERSION_COUNT)]
    assert all(len(it["editions"]) == EDITION_COUNT for it in versions)


def sign_in_as_new_maintainer(name, log):
    account = {"email": f"{name}@example.com", "password": "a-password"}
    call("account/sign_in", **LEAD)
    log.seek(0, os.SEEK_END)
    call("people/invite", name=name, email=account["email"], role="maintainer")
    printed = ""
    for _ in range(200):
        printed += log.read()
        if link := re.search(r"/reset#([\w.-]+)\W", printed):
            call("reset/set_password", code=link[1], password=account["password"])
            return call("account/sign_in", **account)
        time.sleep(0.1)
    raise TimeoutError("no invitation was printed")


def check_large_extension(log):
    plan = call("plans/current")
    edition = plan["editions"][-1]
    year = int(edition["promised_until"][:4])
    until, offered = f"{year}-12", {"first": f"{year}-07", "last": f"{year}-09"}
    call("proposals/make", edition_id=edition["id"], until=until)
    ids = [it["id"] for it in plan["versions"]]
    ticked = [{"id": it["id"], "title": f"{it['package']} 1.0"} for it in plan["versions"]]
    for n in range(MAINTAINER_COUNT):
        sign_in_as_new_maintainer(f"maintainer{n}", log)
        call("offers/make", edition_id=edition["id"], ticked=ticked, note="", **offered)

    call("account/sign_in", **LEAD)
    offers = [offer for it in call("plans/current")["versions"] for offer in it["offers"]]
    opened = [{"first": f"{year}-10", "last": until}]
    preview = {
        "edition": edition,
        "until": until,
        "effects": [{"version_id": it, "opened": opened, "closed": []} for it in ids],
        "call_ups": [],
        "take_ups": [{"offer_id": it["id"], "months": [offered]} for it in offers],
        "offers_lost": 0,
    }
    call("editions/change_promise", seen=preview)
    for version in call("plans/current")["versions"]:
        assert [it["span"] for it in version["pledges"]] == [offered] * MAINTAINER_COUNT
        assert version["offers"] == []


def check_large_removal():
    before = call("plans/current")
    until = before["editions"][0]["promised_until"]
    edition_id = call("editions/add", name="Basalt", promised_until=until)
    shared = [f"{it['package']} 1.0 {it['upstream_until']}" for it in before["versions"]]
    own = [f"leftover{n} 1.0 {until}" for n in range(VERSION_COUNT)]
    call("pasted_lists/add", edition_id=edition_id, list="\n".join(shared + own))

    ids = [it["id"] for it in call("plans/current")["versions"] if len(it["editions"]) == 1]
    edition = {"id": edition_id, "name": "Basalt", "promised_until": until}
    call("editions/remove", seen=edition, offer_count=0, leftover_ids=ids)
    assert call("plans/current")["versions"] == before["versions"]
    deed = call("history/list", before=None)["entries"][0]["deed"]
    assert deed == f"removed Basalt and {VERSION_COUNT:,} versions"


def check_longest_names(log):
    year = datetime.date.today().year
    edition_id = call("editions/add", name="Chert", promised_until=f"{year + 1}-06")
    letter = "\U00020000"  # This takes four bytes.
    lines = [f"{n:{letter}>80} {letter * 40} {year}-01" for n in range(VERSION_COUNT)]
    for half in (lines[::2], lines[1::2]):
        call("pasted_lists/add", edition_id=edition_id, list="\n".join(half))
    call("proposals/make", edition_id=edition_id, until=f"{year + 1}-12")

    sign_in_as_new_maintainer("newcomer", log)
    versions = [it for it in call("plans/current")["versions"] if letter in it["number"]]
    ticked = [{"id": it["id"], "title": f"{it['package']} {it['number']}"} for it in versions]
    months = {"first": f"{year + 1}-07", "last": f"{year + 1}-12"}
    made = call("offers/make", edition_id=edition_id, ticked=ticked, note="", **months)
    assert len(made) == VERSION_COUNT


settings = {
    **os.environ,
    "ADMIN_EMAIL": LEAD["email"],
    "ADMIN_PASSWORD": LEAD["password"],
    "SMTP": "log",
}
with (
    tempfile.NamedTemporaryFile("a") as output,
    open(output.name) as log,
    subprocess.Popen([os.environ["PROGRAM"]], env=settings, stdout=output, stderr=output) as server,
):
    try:
        wait_for_server()
        check_large_plan()
        check_large_extension(log)
        check_large_removal()
        check_longest_names(log)
    finally:
        server.terminate()
