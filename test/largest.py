#!/usr/bin/env python3
"""Takes the largest problem through the built server, with Python's fractions as the reference.

A student makes wild moves until her numbers reach the limit, sends the longest table that can be
typed, and then follows the hints to the end. Her work has to be there after a restart.
"""
import contextlib, json, os, random, re, subprocess, sys, tempfile, time, uuid
import urllib.error, urllib.request
from fractions import Fraction

sys.set_int_max_str_digits(0)
rng = random.Random(1)
URL = os.environ["URL"]
PASSWORD = "a-long-password"


class Refused(Exception):
    pass


class Person:
    cookie = ""
    slowest = 0.0

    def call(self, path, **arguments):
        headers = {"Content-Type": "application/json", "Idempotency-Key": str(uuid.uuid4()),
                   "Origin": URL, "Cookie": self.cookie}
        request = urllib.request.Request(f"{URL}/_calls/{path}", json.dumps(arguments).encode(), headers)
        began = time.monotonic()
        try:
            reply = urllib.request.urlopen(request, timeout=60)
        except urllib.error.HTTPError as error:
            raise Refused(f"{path}: {error.code} {error.read().decode()}") from None
        self.slowest = max(self.slowest, time.monotonic() - began)
        if cookies := reply.headers.get_all("Set-Cookie"):
            self.cookie = "; ".join(cookie.split(";")[0] for cookie in cookies)
        return json.loads(reply.read() or "null")


def wait_for(find):
    for _ in range(300):
        with contextlib.suppress(OSError):
            if found := find():
                return found
        time.sleep(0.1)
    raise TimeoutError


@contextlib.contextmanager
def server(folder):
    settings = dict(os.environ, DATA=f"{folder}/data", SMTP="log",
                    ADMIN_EMAIL="lee@example.com", ADMIN_PASSWORD=PASSWORD)
    with open(f"{folder}/log", "a") as log:
        process = subprocess.Popen([os.environ["PROGRAM"]], env=settings, cwd=folder, stdout=log, stderr=log)
    try:
        wait_for(lambda: urllib.request.urlopen(f"{URL}/healthz"))
        yield
    finally:
        process.terminate()
        process.wait()


def join(folder):
    student, details = Person(), dict(name="Ann", email="ann@example.com", password=PASSWORD)
    student.call("account/join", **details)
    code = wait_for(lambda: re.search(r"mail: +(\w{4}-\w{4}-\w{4})", open(f"{folder}/log").read()))
    student.call("account/join", code=code[1], **details)
    return student


def any_fraction(digits):
    top, bottom = (rng.randrange(10 ** (digits - 1), 10 ** digits) for _ in range(2))
    return Fraction(rng.choice([-top, top]), bottom)


def texts(table):
    return [[str(number) for number in row] for row in table]


def longest(table):
    return max(len(part) for row in table for number in row for part in str(abs(number)).split("/"))


def applied(table, move):
    rows, row, other = list(table), move["row"], move.get("other", 0)
    if move["kind"] == "swap":
        rows[row], rows[other] = rows[other], rows[row]
    elif move["kind"] == "scale":
        rows[row] = [Fraction(move["factor"]) * number for number in rows[row]]
    else:
        rows[row] = [a + Fraction(move["factor"]) * b for a, b in zip(rows[row], rows[other])]
    return rows


def work_through(student, id, table):
    def progress():
        return student.call("working/sheet", id=id)["progress"]

    def submit(move, typed):
        return student.call("working/submit", id=id, turn=turn, move=move, rows=texts(typed))

    turn = refusals = 0
    while refusals < 20:
        row, other = rng.sample(range(5), 2)
        move = dict(kind=rng.choice(["swap", "scale", "add", "add"]), row=row, other=other,
                    factor=str(any_fraction(12)))
        after = applied(table, move)
        try:
            assert submit(move, after) is None and longest(after) <= 300
            table, turn = after, turn + 1
        except Refused as refusal:
            assert longest(after) > 300 and "over 300 digits" in str(refusal), refusal
            refusals += 1

    huge = [[any_fraction(10_000) for _ in row] for row in table]
    assert len(submit(dict(kind="swap", row=0, other=1), huge)["wrong"]) == 30

    while not progress().get("solution"):
        student.call("working/ask_for_hint", id=id, turn=turn)
        move = progress()["hint"]["move"]
        table = applied(table, move)
        assert submit(move, table) is None
        turn += 1
    return table, turn


with tempfile.TemporaryDirectory() as folder:
    start = [[any_fraction(6) for _ in range(6)] for _ in range(5)]
    wording = dict(title="Largest", instructions="", rows=texts(start))
    with server(folder):
        lee, ann = Person(), join(folder)
        lee.call("account/sign_in", email="lee@example.com", password=PASSWORD)
        id = lee.call("authoring/add", wording=wording)
        lee.call("authoring/set_published", seen=lee.call("authoring/one", id=id), is_published=True)
        ann.call("problems/start", id=id, seen=wording)
        end, moves = work_through(ann, id, start)

    answer = [row[5] for row in end]
    assert all(sum(a * x for a, x in zip(row, answer)) == row[5] for row in start)
    with server(folder):
        assert ann.call("working/sheet", id=id)["progress"]["rows"] == texts(end)
        [line] = lee.call("results/report", id=id)["students"]
        assert (line["status"], line["moves"], line["slips"]) == ("finished", moves, 1)
        frames = lee.call("replay/one", problem_id=id, student_id=line["id"])["frames"]
        assert len(frames) == 1 + moves + line["slips"] + line["hints"]

    print(f"{moves} moves, and the slowest call took {max(ann.slowest, lee.slowest):.2f} s")
