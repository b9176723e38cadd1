#!/usr/bin/env python3
"""Plays a crowded season against the built server, and checks each course's verdict.

Each of 12 owners has one column of the map. There are 1,200 answers, and 60 courses that each cross
the whole map on every one of their 29 legs. One owner sends as many more as the server will take,
and later loses their land, splits an answer and gets the land back. Then 20 more such courses make
an event.
"""
import datetime
import http.cookiejar
import json
import os
import pathlib
import re
import socket
import subprocess
import time
import urllib.error
import urllib.request
import uuid

COLUMNS, SQUARES, DAYS, COURSES = 12, 120, 100, 60
PASSWORD = "a-long-test-password"
FIRST_DAY = datetime.date.today() + datetime.timedelta(days=7)


class Client:
    def __init__(self, url):
        self.url = url
        cookies = urllib.request.HTTPCookieProcessor(http.cookiejar.CookieJar())
        self.opener = urllib.request.build_opener(cookies, urllib.request.ProxyHandler({}))

    def call(self, export, **arguments):
        request = urllib.request.Request(f"{self.url}/_calls/{export}", json.dumps(arguments).encode())
        request.add_header("content-type", "application/json")
        request.add_header("origin", self.url)
        request.add_header("idempotency-key", str(uuid.uuid4()))
        with self.opener.open(request, timeout=60) as reply:
            return json.loads(reply.read() or "null")


def day(number):
    return str(FIRST_DAY + datetime.timedelta(days=number))


def wait_for(find):
    for _ in range(1200):
        if found := find():
            return found
        time.sleep(0.05)
    raise TimeoutError("the server took over a minute")


def is_listening(port):
    with socket.socket() as probe:
        return probe.connect_ex(("127.0.0.1", port)) == 0


def invite_owner(admin, log, column):
    email = f"owner{column}@example.com"
    admin.call("people/invite", name=f"Owner {column}", email=email, role="landowner")
    [code] = wait_for(lambda: re.findall(r"/reset#([\w.-]+)", log.read_text())[column:])
    owner = Client(admin.url)
    owner.call("reset/set_password", code=code, password=PASSWORD)
    owner.call("account/sign_in", email=email, password=PASSWORD)
    return owner


def answer(owner, choice, squares, first, last):
    days = {"first_day": day(first), "last_day": day(last)}
    owner.call("answers/give", squares=squares, choice=choice, note="", **days)


def answer_every_day(owner, column, squares):
    """The owner of the middle column opens, keeps silent and closes by turns. The rest always open."""
    for number in range(DAYS):
        choice = ["open", None, "hunting"][number % 3] if column == 6 else "open"
        if choice:
            answer(owner, choice, squares, number, number)


def flood(owner, squares):
    """Returns how many answers were accepted before one was refused."""
    for accepted in range(2000):
        try:
            answer(owner, "open", squares, 0, DAYS)
        except urllib.error.HTTPError as refusal:
            assert b"Take one back first." in refusal.read()
            return accepted
    raise AssertionError("one owner can pile up answers without end")


def split_at_the_limit(owner):
    """They have 1,000 answers, of which the newest are for all the days. They end up with as many."""
    def take_back_day(own, number):
        owner.call("answers/take_back_day", id=own["id"], seen_last_day=day(DAYS), day=day(number))

    whole, spare = sorted(owner.call("answers/my_land")["answers"], key=lambda it: it["id"])[-2:]
    try:
        take_back_day(whole, 10)
        raise AssertionError("splitting gets round the limit")
    except urllib.error.HTTPError as refusal:
        assert b"Take one back first." in refusal.read()

    owner.call("answers/take_back", id=spare["id"], seen_last_day=day(DAYS))
    started = time.monotonic()
    take_back_day(whole, 10)
    print(f"Split one of 999 answers in {time.monotonic() - started:.2f} s.")
    left = sorted(owner.call("answers/my_land")["answers"], key=lambda it: it["id"])
    assert len(left) == 1000
    spans = [(it["answer"]["first_day"], it["answer"]["last_day"]) for it in left[-2:]]
    assert spans == [(day(0), day(9)), (day(11), day(DAYS))], spans


def hand_over(admin, squares, from_id, to_id):
    closures = admin.call("estates/closures_at_stake", squares=squares, owner_id=to_id)
    holdings = [{"square": square, "owner_id": from_id} for square in squares]
    confirmed_ids = [closure["id"] for closure in closures]
    admin.call("estates/assign", seen=holdings, owner_id=to_id, confirmed_ids=confirmed_ids)


def verdicts_of(admin):
    return [course["verdict"] for course in admin.call("courses/coming")]


def play(admin, log):
    admin.call("account/sign_in", email="admin@example.com", password=PASSWORD)
    for column in range(COLUMNS):
        owner = invite_owner(admin, log, column)
        squares = list(range(column, SQUARES, COLUMNS))
        holdings = [{"square": square} for square in squares]
        admin.call("estates/assign", seen=holdings, owner_id=owner.call("account/me")["id"])
        answer_every_day(owner, column, squares)
        if column == 0:
            assert flood(owner, squares) == 1000 - DAYS
            first_owner = owner

    for number in range(COURSES):
        details = {"name": f"Course {number}", "date": day(number), "checkpoints": [0, SQUARES - 1] * 15}
        admin.call("courses/add", details=details)

    started = time.monotonic()
    verdicts = verdicts_of(admin)
    print(f"Judged {COURSES} courses in {time.monotonic() - started:.2f} s.")
    assert verdicts == ["cleared", "waiting", "blocked"] * (COURSES // 3), verdicts
    assert len(owner.call("requests/mine")) == COURSES

    # None of the first owner's 1,000 permissions comes back with their land.
    first_id, last_id = admin.call("estates/map")["plots"][0]["owner_id"], owner.call("account/me")["id"]
    first_column = list(range(0, SQUARES, COLUMNS))
    hand_over(admin, first_column, first_id, last_id)
    split_at_the_limit(first_owner)
    hand_over(admin, first_column, last_id, first_id)
    assert verdicts_of(admin) == ["waiting", "waiting", "blocked"] * (COURSES // 3)

    answer(owner, "crops", squares, 0, DAYS)
    assert set(verdicts_of(admin)) == {"blocked"}

    hand_over(admin, squares, last_id, first_id)
    assert verdicts_of(admin) == ["waiting", "waiting", "blocked"] * (COURSES // 3)
    wait_for(lambda: "Closed for crops" in log.read_text())
    run_an_event(admin, log, first_id)


def run_an_event(admin, log, first_id):
    """The first owner is silent on every day by now, and the middle one on day 1."""
    details = {"name": "Class", "date": day(1), "checkpoints": [0, SQUARES - 1] * 15}
    course_ids = [admin.call("courses/add", details=details) for _ in range(20)]
    event_id = admin.call("events/add", name="Big meet", course_ids=course_ids)

    started = time.monotonic()
    report = admin.call("event_reports/of_event", id=event_id)
    outlook = {it["date"]: it["verdict"] for it in admin.call("event_reports/other_days", id=event_id)}
    print(f"Judged an event of 20 courses on 21 days in {time.monotonic() - started:.2f} s.")
    assert report["clearance"]["verdict"] == "waiting"
    assert [outlook[day(number)] for number in range(3)] == ["waiting", "waiting", "blocked"]

    outcomes = admin.call("chasing/ask_needed", id=event_id)
    assert [it["name"] for it in outcomes if not it.get("refusal")] == ["Owner 0", "Owner 6"]
    wait_for(lambda: log.read_text().count("Big meet") == 2)

    admin.call("events/move", seen=report["event"], date=day(3))
    assert admin.call("event_reports/of_event", id=event_id)["clearance"]["needed_ids"] == [first_id]
    assert {admin.call("courses/one", id=it)["details"]["date"] for it in course_ids} == {day(3)}


def main():
    log = pathlib.Path("server.log")
    settings = {"SMTP": "log", "ADMIN_EMAIL": "admin@example.com", "ADMIN_PASSWORD": PASSWORD}
    with log.open("w") as output:
        server = subprocess.Popen(
            [os.environ["PROGRAM"]], env=os.environ | settings, stdout=output, stderr=output
        )
    try:
        wait_for(lambda: is_listening(int(os.environ["PORT"])))
        play(Client(os.environ["URL"]), log)
    finally:
        server.terminate()
        server.wait()


main()
