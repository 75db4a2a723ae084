"""What the scripts share: the built server, the people who call it, and a student's work."""
import contextlib, json, os, re, subprocess, time, uuid
import urllib.error, urllib.request
from fractions import Fraction

URL = os.environ["URL"]
PASSWORD = "a-long-password"


class Refused(Exception):
    pass


class Person:
    cookie = ""
    slowest = 0.0

    def call(self, path, **arguments):
        headers = {"Content-Type": "application/json", "Idempotency-Key": str(uuid.uuid4()),
                   "Origin": URL, "Cookie": self.cookie}
        request = urllib.request.Request(f"{URL}/_calls/{path}", json.dumps(arguments).encode(), headers)
        began = time.monotonic()
        try:
            reply = urllib.request.urlopen(request, timeout=60)
        except urllib.error.HTTPError as error:
            raise Refused(f"{path}: {error.code} {error.read().decode()}") from None
        self.slowest = max(self.slowest, time.monotonic() - began)
        if cookies := reply.headers.get_all("Set-Cookie"):
            self.cookie = "; ".join(cookie.split(";")[0] for cookie in cookies)
        return json.loads(reply.read() or "null")


def wait_for(find):
    for _ in range(300):
        with contextlib.suppress(OSError):
            if found := find():
                return found
        time.sleep(0.1)
    raise TimeoutError


@contextlib.contextmanager
def server(folder):
    settings = dict(os.environ, DATA=f"{folder}/data", SMTP="log",
                    ADMIN_EMAIL="lee@example.com", ADMIN_PASSWORD=PASSWORD)
    with open(f"{folder}/log", "a") as log:
        process = subprocess.Popen([os.environ["PROGRAM"]], env=settings, cwd=folder, stdout=log, stderr=log)
    try:
        wait_for(lambda: urllib.request.urlopen(f"{URL}/healthz"))
        yield
    finally:
        process.terminate()
        process.wait()


def join(folder):
    student, details = Person(), dict(name="Ann", email="ann@example.com", password=PASSWORD)
    student.call("account/join", **details)
    code = wait_for(lambda: re.search(r"mail: +(\w{4}-\w{4}-\w{4})", open(f"{folder}/log").read()))
    student.call("account/join", code=code[1], **details)
    return student


def texts(table):
    return [[str(number) for number in row] for row in table]


def applied(table, move):
    rows, row, other = list(table), move["row"], move.get("other", 0)
    if move["kind"] == "swap":
        rows[row], rows[other] = rows[other], rows[row]
    elif move["kind"] == "scale":
        rows[row] = [Fraction(move["factor"]) * number for number in rows[row]]
    else:
        rows[row] = [a + Fraction(move["factor"]) * b for a, b in zip(rows[row], rows[other])]
    return rows


def wording_of(table):
    return dict(title="=" + "é" * 79, instructions="", rows=texts(table))


class Work:
    """A student's attempt at a problem, and the table that she should be on."""

    def __init__(self, student, problem_id, table):
        student.call("problems/start", id=problem_id, seen=wording_of(table))
        self.id, self.student, self.table, self.turn = problem_id, student, table, 0

    def progress(self):
        return self.student.call("working/sheet", id=self.id)["progress"]

    def submit(self, move, rows):
        return self.student.call("working/submit", id=self.id, turn=self.turn, move=move, rows=rows)

    def take_step(self, move):
        after = applied(self.table, move)
        assert self.submit(move, texts(after)) is None
        self.table, self.turn = after, self.turn + 1

    def follow_hints(self):
        while not self.progress().get("solution"):
            self.student.call("working/ask_for_hint", id=self.id, turn=self.turn)
            self.take_step(self.progress()["hint"]["move"])
