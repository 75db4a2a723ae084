#!/usr/bin/env python3
"""Takes the largest problem through the built server, with Python's fractions as the reference.

A student makes wild moves until her numbers reach the limit, sends the longest table that can be
typed, and then follows the hints to the end. Her work has to be there after a restart.

Then she sends all the work that two other attempts will take. She still has to be able to finish
them, and her lecturer to replay them.

All three are in a full set. Its mark book has a large class, and Python reads its file. The whole
class is then reminded.
"""
import contextlib, csv, datetime, io, json, os, random, re, subprocess, sys, tempfile, time, uuid
import urllib.error, urllib.request
from fractions import Fraction

sys.set_int_max_str_digits(0)
rng = random.Random(1)
URL = os.environ["URL"]
PASSWORD = "a-long-password"
CLASS_SIZE = 200


class Refused(Exception):
    pass


class Person:
    cookie = ""
    slowest = 0.0

    def call(self, path, **arguments):
        headers = {"Content-Type": "application/json", "Idempotency-Key": str(uuid.uuid4()),
                   "Origin": URL, "Cookie": self.cookie}
        request = urllib.request.Request(f"{URL}/_calls/{path}", json.dumps(arguments).encode(), headers)
        began = time.monotonic()
        try:
            reply = urllib.request.urlopen(request, timeout=60)
        except urllib.error.HTTPError as error:
            raise Refused(f"{path}: {error.code} {error.read().decode()}") from None
        self.slowest = max(self.slowest, time.monotonic() - began)
        if cookies := reply.headers.get_all("Set-Cookie"):
            self.cookie = "; ".join(cookie.split(";")[0] for cookie in cookies)
        return json.loads(reply.read() or "null")


def wait_for(find):
    for _ in range(300):
        with contextlib.suppress(OSError):
            if found := find():
                return found
        time.sleep(0.1)
    raise TimeoutError


@contextlib.contextmanager
def server(folder):
    settings = dict(os.environ, DATA=f"{folder}/data", SMTP="log",
                    ADMIN_EMAIL="lee@example.com", ADMIN_PASSWORD=PASSWORD)
    with open(f"{folder}/log", "a") as log:
        process = subprocess.Popen([os.environ["PROGRAM"]], env=settings, cwd=folder, stdout=log, stderr=log)
    try:
        wait_for(lambda: urllib.request.urlopen(f"{URL}/healthz"))
        yield
    finally:
        process.terminate()
        process.wait()


def join(folder):
    student, details = Person(), dict(name="Ann", email="ann@example.com", password=PASSWORD)
    student.call("account/join", **details)
    code = wait_for(lambda: re.search(r"mail: +(\w{4}-\w{4}-\w{4})", open(f"{folder}/log").read()))
    student.call("account/join", code=code[1], **details)
    return student


def any_fraction(digits):
    top, bottom = (rng.randrange(10 ** (digits - 1), 10 ** digits) for _ in range(2))
    return Fraction(rng.choice([-top, top]), bottom)


def texts(table):
    return [[str(number) for number in row] for row in table]


def longest(table):
    return max(len(part) for row in table for number in row for part in str(abs(number)).split("/"))


def applied(table, move):
    rows, row, other = list(table), move["row"], move.get("other", 0)
    if move["kind"] == "swap":
        rows[row], rows[other] = rows[other], rows[row]
    elif move["kind"] == "scale":
        rows[row] = [Fraction(move["factor"]) * number for number in rows[row]]
    else:
        rows[row] = [a + Fraction(move["factor"]) * b for a, b in zip(rows[row], rows[other])]
    return rows


def wording_of(table):
    return dict(title="=" + "é" * 79, instructions="", rows=texts(table))


def add_full_set(lecturer, table):
    """Returns its id, and those of its problems."""
    ids = [lecturer.call("authoring/add", wording=wording_of(table)) for _ in range(20)]
    now = datetime.datetime.now(datetime.timezone.utc)
    opens, due = (f"{now + datetime.timedelta(days):%Y-%m-%dT%H:%M}:00Z" for days in (-1, 1))
    return lecturer.call("sets/add", plan=dict(title="é" * 80, opens=opens, due=due, problem_ids=ids)), ids


class Work:
    """A student's attempt at a problem, and the table that she should be on."""

    def __init__(self, student, problem_id, table):
        student.call("problems/start", id=problem_id, seen=wording_of(table))
        self.id, self.student, self.table, self.turn = problem_id, student, table, 0

    def progress(self):
        return self.student.call("working/sheet", id=self.id)["progress"]

    def submit(self, move, rows):
        return self.student.call("working/submit", id=self.id, turn=self.turn, move=move, rows=rows)

    def take_step(self, move):
        after = applied(self.table, move)
        assert self.submit(move, texts(after)) is None
        self.table, self.turn = after, self.turn + 1

    def follow_hints(self):
        while not self.progress().get("solution"):
            self.student.call("working/ask_for_hint", id=self.id, turn=self.turn)
            self.take_step(self.progress()["hint"]["move"])


SWAP = dict(kind="swap", row=0, other=1)


def make_wild_moves(work):
    refusals = 0
    while refusals < 20:
        row, other = rng.sample(range(5), 2)
        move = dict(kind=rng.choice(["swap", "scale", "add", "add"]), row=row, other=other,
                    factor=str(any_fraction(12)))
        try:
            work.take_step(move)
            assert longest(work.table) <= 300
        except Refused as refusal:
            assert longest(applied(work.table, move)) > 300, refusal
            assert "over 300 digits" in str(refusal), refusal
            refusals += 1


def make_longest_slips(work, most):
    """Stops early once they're no longer recorded."""
    huge = texts([[any_fraction(10_000) for _ in row] for row in work.table])
    for count in range(1, most + 1):
        assert len(work.submit(SWAP, huge)["wrong"]) == 30
        if work.progress()["tally"].get("slips") != count:
            return
        huge[0][0] = str(count)


def make_short_slips(work, most):
    """Each is a small request, whose frame in the replay has the long table that she's on."""
    for count in range(1, most + 1):
        assert len(work.submit(SWAP, [[str(count)] * 6] * 5)["wrong"]) == 30
        if count % 50 == 0 and work.progress()["tally"].get("slips") != count:
            return


def check_finished(lecturer, work, start):
    """Returns her line in the class list."""
    answer = [row[5] for row in work.table]
    assert all(sum(a * x for a, x in zip(row, answer)) == row[5] for row in start)
    assert work.progress()["rows"] == texts(work.table)
    [line] = lecturer.call("results/report", id=work.id)["students"]
    assert (line["status"], line["moves"]) == ("finished", work.turn)
    frames = lecturer.call("replay/one", problem_id=work.id, student_id=line["id"])["frames"]
    assert len(frames) == 1 + work.turn + line["slips"] + line["hints"]
    return line


def check_mark_book(lecturer, student, set_id, lines):
    """She has finished the first three problems, and `lines` are hers in their class lists."""
    for number in range(CLASS_SIZE - 1):
        lecturer.call("people/invite", name=f' =Zoë "{number}",\nJr', email=f"z{number}@example.com", role="student")
    request = urllib.request.Request(f"{URL}/sets/{set_id}/marks.csv", headers={"Cookie": lecturer.cookie})
    heading, *rows = csv.reader(io.StringIO(urllib.request.urlopen(request).read().decode("utf-8-sig")))
    assert len(rows) == len(lecturer.call("mark_book/one", id=set_id)["rows"]) == CLASS_SIZE
    assert all(len(row) == len(heading) == 28 for row in rows)
    assert not any(cell.strip().startswith("=") for row in [heading, *rows] for cell in row)
    [hers] = [row for row in rows if row[0] == "Ann"]
    totals = [3, 0, 20, sum(line["slips"] for line in lines), sum(line["hints"] for line in lines)]
    assert hers[2:22] == ["On time"] * 3 + ["Not started"] * 17 and hers[23:] == [str(n) for n in totals]
    [listed] = student.call("homework/list")
    assert (listed["finished"], listed["out_of"]) == (3, 20)


def check_reminders(lecturer, folder, set_id):
    """Ann has 17 problems left, and everyone else has all 20."""
    assert lecturer.call("reminders/count", set_id=set_id) == CLASS_SIZE
    assert lecturer.call("reminders/send", set_id=set_id) == CLASS_SIZE
    def count(text):
        return open(f"{folder}/log", encoding="utf-8").read().count(text)
    wait_for(lambda: count("Open the coach at") >= CLASS_SIZE)
    assert count("Reminder: " + "é" * 80) == CLASS_SIZE
    assert count("- =" + "é" * 79) == 20 * CLASS_SIZE - 3


with tempfile.TemporaryDirectory() as folder:
    start = [[any_fraction(6) for _ in range(6)] for _ in range(5)]
    with server(folder):
        lee, ann = Person(), join(folder)
        lee.call("account/sign_in", email="lee@example.com", password=PASSWORD)
        set_id, problem_ids = add_full_set(lee, start)
        largest, long_slips, many_slips = (Work(ann, id, start) for id in problem_ids[:3])
        make_wild_moves(largest)
        make_longest_slips(largest, most=1)
        make_longest_slips(long_slips, most=200)
        make_wild_moves(many_slips)
        make_short_slips(many_slips, most=5_000)
        for work in largest, long_slips, many_slips:
            work.follow_hints()

    with server(folder):
        lines = [check_finished(lee, work, start) for work in (largest, long_slips, many_slips)]
        assert lines[0]["slips"] == 1
        check_mark_book(lee, ann, set_id, lines)
        check_reminders(lee, folder, set_id)

    print(f"{largest.turn} moves, and the slowest call took {max(ann.slowest, lee.slowest):.2f} s")
