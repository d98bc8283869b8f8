#!/usr/bin/env python3
"""Gives the built server a chain of 1,000 milestones, changes the promise at its far end,
disputes that promise's delivery, and has another lead accept and then drop every reliance."""
import datetime
import http.cookiejar
import json
import os
import re
import subprocess
import time
import urllib.error
import urllib.request

LENGTH = 1000
URL = os.environ["URL"].rstrip("/")
LOGIN = {"email": "admin@example.com", "password": "only-for-this-test"}
browser = urllib.request.build_opener(
    urllib.request.ProxyHandler({}), urllib.request.HTTPCookieProcessor(http.cookiejar.CookieJar())
)


def call(export, **arguments):
    headers = {"content-type": "application/json", "origin": URL}
    request = urllib.request.Request(f"{URL}/_calls/{export}", json.dumps(arguments).encode(), headers)
    try:
        return json.load(browser.open(request, timeout=30))
    except urllib.error.HTTPError as refusal:
        raise SystemExit(f"{export}: {refusal.code} {refusal.read().decode()}")


def timed(export, **arguments):
    start = time.monotonic()
    result = call(export, **arguments)
    print(f"{export}: {1000 * (time.monotonic() - start):.0f} ms")
    return result


def wait_for_server():
    for _ in range(300):
        try:
            return browser.open(f"{URL}/healthz", timeout=5)
        except OSError:
            time.sleep(0.1)
    raise SystemExit("The server didn't start.")


def standings():
    return [card["standing"] for card in timed("roadmap/overview")["cards"]]


def check_long_chain():
    call("account/sign_in", **LOGIN)
    team = {"name": "All", "lead_id": call("people/list")[0]["id"]}
    team_id = call("teams/add", details=team)
    # These letters are long in JSON, so that Accept all sends more than the usual limit of 2 MB.
    promise = {"title": "Step", "wording": "𝑥" * 300, "month": f"{datetime.date.today().year + 1}-06"}
    ids = [call("milestones/add", team_id=team_id, typed=promise) for _ in range(LENGTH)]
    for own, relied in zip(ids, ids[1:]):
        call("reliances/add", id=own, relied_id=relied, seen=promise)
    assert standings() == ["firm"] * LENGTH

    smaller = {**promise, "wording": "Less."}
    timed("milestones/revise", id=ids[-1], change={"was": promise, "now": smaller}, note="")
    assert standings() == ["shaky"] * (LENGTH - 1) + ["firm"]
    assert timed("status/get")["awaited"][0]["held_up_count"] == LENGTH - 1
    assert len(timed("details/get", id=ids[0])["further_back"]) == 1

    timed("reliances/accept", id=ids[-2], relied_id=ids[-1], seen=smaller)
    assert standings() == ["firm"] * LENGTH
    check_dispute(ids)
    check_borrowing(team_id, team, ids)


def check_dispute(ids):
    def revision():
        return call("details/get", id=ids[-1])["revision"]

    timed("milestones/set_stage", id=ids[-1], revision=revision(), stage="delivered")
    reliance = {"id": ids[-2], "relied_id": ids[-1], "revision": revision()}
    timed("disputes/raise", **reliance, text="Where?")
    assert standings() == ["shaky"] * (LENGTH - 1) + ["delivered"]
    timed("disputes/reply", **reliance, seen="Where?", text="Here.")
    timed("disputes/confirm_receipt", **reliance)
    assert standings() == ["firm"] * (LENGTH - 1) + ["delivered"]
    call("milestones/set_stage", id=ids[-1], revision=revision(), stage="planned")


def mailed(pattern):
    for _ in range(300):
        if found := re.search(pattern, open("server.log").read()):
            return found
        time.sleep(0.1)
    raise SystemExit(f"No mail has {pattern}")


def check_borrowing(team_id, team, ids):
    meg = {**LOGIN, "email": "meg@example.com"}
    call("people/invite", name="Meg", email=meg["email"], role="manager")
    call("reset/set_password", code=mailed(r"/reset#([\w.-]+)")[1], password=meg["password"])
    call("account/sign_in", **meg)
    meg_id = next(person["id"] for person in call("people/list") if person["name"] == "Meg")
    borrowed = {**team, "lead_id": meg_id}
    timed("teams/update", id=team_id, change={"was": team, "now": borrowed})
    offers = timed("inbox/get")["to_accept"]
    assert timed("offers/accept_all", seen=offers) == LENGTH - 1
    assert standings() == ["firm"] * LENGTH

    # A milestone's first revision is its id.
    revisions = ids[:-1] + [call("details/get", id=ids[-1])["revision"]]
    for own, relied, revision in zip(ids, ids[1:], revisions[1:]):
        call("reliances/end", id=own, relied_id=relied, revision=revision)
    timed("milestones/set_stage", id=ids[-1], revision=revisions[-1], stage="delivered")
    timed("teams/update", id=team_id, change={"was": borrowed, "now": team})
    assert standings() == ["shaky"] * (LENGTH - 1) + ["delivered"]
    mailed("Meg delivered Step")

    call("account/sign_in", **LOGIN)
    timed("reliances/agree_to_drop", id=ids[0], relied_id=ids[1], revision=revisions[1])
    assert len(timed("inbox/get")["to_answer"]) == LENGTH - 2


settings = {**os.environ, "ADMIN_EMAIL": LOGIN["email"], "ADMIN_PASSWORD": LOGIN["password"]}
settings["SMTP"] = "log"  # so that the mail is printed to server.log
server = subprocess.Popen([os.environ["PROGRAM"]], env=settings, stderr=open("server.log", "w"))
try:
    wait_for_server()
    check_long_chain()
finally:
    server.terminate()
    server.wait()
