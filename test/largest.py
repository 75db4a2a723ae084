#!/usr/bin/env python3
"""Takes the largest problem through the built server, with Python's fractions as the reference.

A student makes wild moves until her numbers reach the limit, sends the longest table that can be
typed, and then follows the hints to the end. Her work has to be there after a restart.

Then she sends all the work that two other attempts will take. She still has to be able to finish
them, and her lecturer to replay them.

All three are in a full set. Its mark book has a large class, and Python reads its file. The whole
class is then reminded.
"""
import csv, datetime, io, random, sys, tempfile
import urllib.request
from fractions import Fraction
from harness import PASSWORD, URL, Person, Refused, Work, applied, join, server, texts, wait_for, wording_of

sys.set_int_max_str_digits(0)
rng = random.Random(1)
CLASS_SIZE = 200


def any_fraction(digits):
    top, bottom = (rng.randrange(10 ** (digits - 1), 10 ** digits) for _ in range(2))
    return Fraction(rng.choice([-top, top]), bottom)


def longest(table):
    return max(len(part) for row in table for number in row for part in str(abs(number)).split("/"))


def add_full_set(lecturer, table):
    """Returns its id, and those of its problems."""
    ids = [lecturer.call("authoring/add", wording=wording_of(table)) for _ in range(20)]
    now = datetime.datetime.now(datetime.timezone.utc)
    opens, due = (f"{now + datetime.timedelta(days):%Y-%m-%dT%H:%M}:00Z" for days in (-1, 1))
    return lecturer.call("sets/add", plan=dict(title="é" * 80, opens=opens, due=due, problem_ids=ids)), ids


SWAP = dict(kind="swap", row=0, other=1)


def make_wild_moves(work):
    refusals = 0
    while refusals < 20:
        row, other = rng.sample(range(5), 2)
        move = dict(kind=rng.choice(["swap", "scale", "add", "add"]), row=row, other=other,
                    factor=str(any_fraction(12)))
        try:
            work.take_step(move)
            assert longest(work.table) <= 300
        except Refused as refusal:
            assert longest(applied(work.table, move)) > 300, refusal
            assert "over 300 digits" in str(refusal), refusal
            refusals += 1


def make_longest_slips(work, most):
    """Stops early once they're no longer recorded."""
    huge = texts([[any_fraction(10_000) for _ in row] for row in work.table])
    for count in range(1, most + 1):
        assert len(work.submit(SWAP, huge)["wrong"]) == 30
        if work.progress()["tally"].get("slips") != count:
            return
        huge[0][0] = str(count)


def make_short_slips(work, most):
    """Each is a small request, whose frame in the replay has the long table that she's on."""
    for count in range(1, most + 1):
        assert len(work.submit(SWAP, [[str(count)] * 6] * 5)["wrong"]) == 30
        if count % 50 == 0 and work.progress()["tally"].get("slips") != count:
            return


def check_finished(lecturer, work, start):
    """Returns her line in the class list."""
    answer = [row[5] for row in work.table]
    assert all(sum(a * x for a, x in zip(row, answer)) == row[5] for row in start)
    assert work.progress()["rows"] == texts(work.table)
    [line] = lecturer.call("results/report", id=work.id)["students"]
    assert (line["status"], line["moves"]) == ("finished", work.turn)
    frames = lecturer.call("replay/one", problem_id=work.id, student_id=line["id"])["frames"]
    assert len(frames) == 1 + work.turn + line["slips"] + line["hints"]
    return line


def check_mark_book(lecturer, student, set_id, lines):
    """She has finished the first three problems, and `lines` are hers in their class lists."""
    for number in range(CLASS_SIZE - 1):
        lecturer.call("people/invite", name=f' =Zoë "{number}",\nJr', email=f"z{number}@example.com", role="student")
    request = urllib.request.Request(f"{URL}/sets/{set_id}/marks.csv", headers={"Cookie": lecturer.cookie})
    heading, *rows = csv.reader(io.StringIO(urllib.request.urlopen(request).read().decode("utf-8-sig")))
    assert len(rows) == len(lecturer.call("mark_book/one", id=set_id)["rows"]) == CLASS_SIZE
    assert all(len(row) == len(heading) == 28 for row in rows)
    assert not any(cell.strip().startswith("=") for row in [heading, *rows] for cell in row)
    [hers] = [row for row in rows if row[0] == "Ann"]
    totals = [3, 0, 20, sum(line["slips"] for line in lines), sum(line["hints"] for line in lines)]
    assert hers[2:22] == ["On time"] * 3 + ["Not started"] * 17 and hers[23:] == [str(n) for n in totals]
    [listed] = student.call("homework/list")
    assert (listed["finished"], listed["out_of"]) == (3, 20)


def check_reminders(lecturer, folder, set_id):
    """Ann has 17 problems left, and everyone else has all 20."""
    assert lecturer.call("reminders/count", set_id=set_id) == CLASS_SIZE
    assert lecturer.call("reminders/send", set_id=set_id) == CLASS_SIZE
    def count(text):
        return open(f"{folder}/log", encoding="utf-8").read().count(text)
    wait_for(lambda: count("Open the coach at") >= CLASS_SIZE)
    assert count("Reminder: " + "é" * 80) == CLASS_SIZE
    assert count("- =" + "é" * 79) == 20 * CLASS_SIZE - 3
    wait_for(lambda: lecturer.call("reminders/unsent", set_id=set_id) == [])


with tempfile.TemporaryDirectory() as folder:
    start = [[any_fraction(6) for _ in range(6)] for _ in range(5)]
    with server(folder):
        lee, ann = Person(), join(folder)
        lee.call("account/sign_in", email="lee@example.com", password=PASSWORD)
        set_id, problem_ids = add_full_set(lee, start)
        largest, long_slips, many_slips = (Work(ann, id, start) for id in problem_ids[:3])
        make_wild_moves(largest)
        make_longest_slips(largest, most=1)
        make_longest_slips(long_slips, most=200)
        make_wild_moves(many_slips)
        make_short_slips(many_slips, most=5_000)
        for work in largest, long_slips, many_slips:
            work.follow_hints()

    with server(folder):
        lines = [check_finished(lee, work, start) for work in (largest, long_slips, many_slips)]
        assert lines[0]["slips"] == 1
        check_mark_book(lee, ann, set_id, lines)
        check_reminders(lee, folder, set_id)

    print(f"{largest.turn} moves, and the slowest call took {max(ann.slowest, lee.slowest):.2f} s")
