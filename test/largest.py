#!/usr/bin/env python3
"""Takes the largest problem through the built server, with Python's fractions as the reference.

A student makes wild moves until her numbers reach the limit, sends the longest table that can be
typed, and then follows the hints to the end. Her work has to be there after a restart.

Then she sends all the work that two other attempts will take. She still has to be able to finish
them, and her lecturer to replay them.
"""
import contextlib, json, os, random, re, subprocess, sys, tempfile, time, uuid
import urllib.error, urllib.request
from fractions import Fraction

sys.set_int_max_str_digits(0)
rng = random.Random(1)
URL = os.environ["URL"]
PASSWORD = "a-long-password"


class Refused(Exception):
    pass


class Person:
    cookie = ""
    slowest = 0.0

    def call(self, path, **arguments):
        headers = {"Content-Type": "application/json", "Idempotency-Key": str(uuid.uuid4()),
                   "Origin": URL, "Cookie": self.cookie}
        request = urllib.request.Request(f"{URL}/_calls/{path}", json.dumps(arguments).encode(), headers)
        began = time.monotonic()
        try:
            reply = urllib.request.urlopen(request, timeout=60)
        except urllib.error.HTTPError as error:
            raise Refused(f"{path}: {error.code} {error.read().decode()}") from None
        self.slowest = max(self.slowest, time.monotonic() - began)
        if cookies := reply.headers.get_all("Set-Cookie"):
            self.cookie = "; ".join(cookie.split(";")[0] for cookie in cookies)
        return json.loads(reply.read() or "null")


def wait_for(find):
    for _ in range(300):
        with contextlib.suppress(OSError):
            if found := find():
                return found
        time.sleep(0.1)
    raise TimeoutError


@contextlib.contextmanager
def server(folder):
    settings = dict(os.environ, DATA=f"{folder}/data", SMTP="log",
                    ADMIN_EMAIL="lee@example.com", ADMIN_PASSWORD=PASSWORD)
    with open(f"{folder}/log", "a") as log:
        process = subprocess.Popen([os.environ["PROGRAM"]], env=settings, cwd=folder, stdout=log, stderr=log)
    try:
        wait_for(lambda: urllib.request.urlopen(f"{URL}/healthz"))
        yield
    finally:
        process.terminate()
        process.wait()


def join(folder):
    student, details = Person(), dict(name="Ann", email="ann@example.com", password=PASSWORD)
    student.call("account/join", **details)
    code = wait_for(lambda: re.search(r"mail: +(\w{4}-\w{4}-\w{4})", open(f"{folder}/log").read()))
    student.call("account/join", code=code[1], **details)
    return student


def any_fraction(digits):
    top, bottom = (rng.randrange(10 ** (digits - 1), 10 ** digits) for _ in range(2))
    return Fraction(rng.choice([-top, top]), bottom)


def texts(table):
    return [[str(number) for number in row] for row in table]


def longest(table):
    return max(len(part) for row in table for number in row for part in str(abs(number)).split("/"))


def applied(table, move):
    rows, row, other = list(table), move["row"], move.get("other", 0)
    if move["kind"] == "swap":
        rows[row], rows[other] = rows[other], rows[row]
    elif move["kind"] == "scale":
        rows[row] = [Fraction(move["factor"]) * number for number in rows[row]]
    else:
        rows[row] = [a + Fraction(move["factor"]) * b for a, b in zip(rows[row], rows[other])]
    return rows


class Work:
    """A student's attempt at a new problem, and the table that she should be on."""

    def __init__(self, lecturer, student, table):
        wording = dict(title="Largest", instructions="", rows=texts(table))
        self.id = lecturer.call("authoring/add", wording=wording)
        seen = lecturer.call("authoring/one", id=self.id)
        lecturer.call("authoring/set_published", seen=seen, is_published=True)
        student.call("problems/start", id=self.id, seen=wording)
        self.student, self.table, self.turn = student, table, 0

    def progress(self):
        return self.student.call("working/sheet", id=self.id)["progress"]

    def submit(self, move, rows):
        return self.student.call("working/submit", id=self.id, turn=self.turn, move=move, rows=rows)

    def take_step(self, move):
        after = applied(self.table, move)
        assert self.submit(move, texts(after)) is None
        self.table, self.turn = after, self.turn + 1

    def follow_hints(self):
        while not self.progress().get("solution"):
            self.student.call("working/ask_for_hint", id=self.id, turn=self.turn)
            self.take_step(self.progress()["hint"]["move"])


SWAP = dict(kind="swap", row=0, other=1)


def make_wild_moves(work):
    refusals = 0
    while refusals < 20:
        row, other = rng.sample(range(5), 2)
        move = dict(kind=rng.choice(["swap", "scale", "add", "add"]), row=row, other=other,
                    factor=str(any_fraction(12)))
        try:
            work.take_step(move)
            assert longest(work.table) <= 300
        except Refused as refusal:
            assert longest(applied(work.table, move)) > 300, refusal
            assert "over 300 digits" in str(refusal), refusal
            refusals += 1


def make_longest_slips(work, most):
    """Stops early once they're no longer recorded."""
    huge = texts([[any_fraction(10_000) for _ in row] for row in work.table])
    for count in range(1, most + 1):
        assert len(work.submit(SWAP, huge)["wrong"]) == 30
        if work.progress()["tally"].get("slips") != count:
            return
        huge[0][0] = str(count)


def make_short_slips(work, most):
    """Each is a small request, whose frame in the replay has the long table that she's on."""
    for count in range(1, most + 1):
        assert len(work.submit(SWAP, [[str(count)] * 6] * 5)["wrong"]) == 30
        if count % 50 == 0 and work.progress()["tally"].get("slips") != count:
            return


def check_finished(lecturer, work, start):
    """Returns her line in the class list."""
    answer = [row[5] for row in work.table]
    assert all(sum(a * x for a, x in zip(row, answer)) == row[5] for row in start)
    assert work.progress()["rows"] == texts(work.table)
    [line] = lecturer.call("results/report", id=work.id)["students"]
    assert (line["status"], line["moves"]) == ("finished", work.turn)
    frames = lecturer.call("replay/one", problem_id=work.id, student_id=line["id"])["frames"]
    assert len(frames) == 1 + work.turn + line["slips"] + line["hints"]
    return line


with tempfile.TemporaryDirectory() as folder:
    start = [[any_fraction(6) for _ in range(6)] for _ in range(5)]
    with server(folder):
        lee, ann = Person(), join(folder)
        lee.call("account/sign_in", email="lee@example.com", password=PASSWORD)
        largest, long_slips, many_slips = (Work(lee, ann, start) for _ in range(3))
        make_wild_moves(largest)
        make_longest_slips(largest, most=1)
        make_longest_slips(long_slips, most=200)
        make_wild_moves(many_slips)
        make_short_slips(many_slips, most=5_000)
        for work in largest, long_slips, many_slips:
            work.follow_hints()

    with server(folder):
        assert check_finished(lee, largest, start)["slips"] == 1
        check_finished(lee, long_slips, start)
        check_finished(lee, many_slips, start)

    print(f"{largest.turn} moves, and the slowest call took {max(ann.slowest, lee.slowest):.2f} s")
