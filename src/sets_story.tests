// One homework set from start to end. Ann finishes its problems around the deadline, Bo starts one,
// and Cy does nothing.
import calls { Edit }
import test_tabs
import server/scenarios { TestClient, kill, start }
import ./authoring
import ./extensions
import ./helpers/accounts { joined, signed_in, tab_in }
import ./helpers/clock { march, set_clock }
import ./helpers/lecturer {
  add_set, as_seen, change_set, delete_set, end_extension, extend, file_rows, hidden, plan, row_of,
  set_published, week, wording,
}
import ./helpers/refusals { refusal }
import ./helpers/screens { shown_rows }
import ./helpers/student { add, answers_about, own_list, scale, Solver, warm_up }
import ./homework
import ./main { play }
import ./mark_book
import ./marks
import ./problems
import ./state
import ./working

data Class {
  lee: TestClient,
  ann: TestClient,
  bo: TestClient,
  cy: TestClient,
  set_id: Text,
  a: Text,
  b: Text,
  c: Text,
}

test "a week's homework is set, worked on, extended, corrected and marked"
    with scenarios, test_tabs {
  set_time_limit(2m)
  play(() => {
    set_clock(march("01 08:00"))
    lee = signed_in("admin")
    (a, b, c) =
      (hidden(lee, "A", warm_up), hidden(lee, "B", "1 1 2; 2 2 5"), hidden(lee, "C", "2 6"))
    set_id = add_set(lee, week([a, b, c], title: "Week 3"))
    class = Class { lee, ann: joined("Ann"), bo: joined("Bo"), cy: joined("Cy"), set_id, a, b, c }
    class.sees_it_open()
    class.works()
    class.has_a_past_extension()
    class.has_deadlines_moved()
    class.has_a_problem_withdrawn()
    class.is_downloaded()
    class.has_a_set_deleted()
    class.is_restarted()
  })
}

// Her marks, and then her totals on time, late, out of, slips and hints.
fn Class.row(self, name: Str) -> Text {
  row = row_of(@lee, @set_id, name)
  marks.Totals { on_time, late, out_of, slips, hints } = row.totals
  "{row.marks.map(it => Text(it.label)).join(", ")}: {on_time} {late} {out_of} {slips} {hints}"
}

fn Class.sent_to(self, student: TestClient) -> List<Text> {
  sheets = [@a, @b, @c].map(id => student.post_call(Server.working.sheet(id)).body)
  sheets + [
    student.post_call(Server.homework.list()).body,
    student.post_call(Server.problems.list()).body,
  ]
}

fn Class.sees_it_open(self) {
  set_clock(march("01 08:59"))
  expect own_list(@ann).is_empty() and answers_about(@ann, @a) == answers_about(@ann, "missing")
  set_clock(march("01 09:00"))
  expect own_list(@ann) == ["Week 3, 0 of 3: A Not started, B Not started, C Not started"]
  tab = tab_in("America/New_York", "Ann")
  expect tab.is_visible("Due Mar 8, 2027, 12:00 PM") and tab.is_visible("0 of 3 finished")
  tab.close()
}

fn Class.works(self) {
  set_clock(march("02 12:00"))
  on_a = Solver(@ann, @a)
  on_a.submit(on_a.ask().move, "1 2 5; 3 5 13")
  on_a.submit(on_a.ask().move, "1 2 5; 0 -1 -2")
  on_a.submit(scale(2, "-1"), "1 2 5; 0 1 -2")
  on_a.submit(scale(2, "-1"), "1 2 5; 0 1 2")
  on_a.submit(add("-2", 2, to: 1), "1 0 1; 0 1 2")
  (on_b, on_c, _) = (Solver(@ann, @b), Solver(@ann, @c), Solver(@bo, @a))
  on_b.submit(add("-2", 1, to: 2), "1 1 2; 0 0 1")
  set_clock(march("08 17:00:00"))
  on_b.submit(add("-2", 2, to: 1), "1 1 0; 0 0 1")
  set_clock(march("08 17:00:01"))
  on_c.submit(scale(1, "1/2"), "1 3")
  expect @row("Ann") == "On time, On time, Late: 2 1 3 1 2"
  expect own_list(@ann) == ["Week 3, 3 of 3: A On time, B On time, C Late"]
  expect @row("Bo") == "In progress, Not started, Not started: 0 0 3 0 0"
  expect @row("Cy") == "Not started, Not started, Not started: 0 0 3 0 0"
}

fn Class.has_a_past_extension(self) {
  set_clock(march("09 10:00"))
  before = @sent_to(@bo)
  extend(@lee, @set_id, "Ann", march("08 18:00"))
  expect @row("Ann") == "On time, On time, On time: 3 0 3 1 2" and @sent_to(@bo) == before
  expect refusal(() => extend(@lee, @set_id, "Ann", march("08 17:30")))
    == "A deadline can't be moved earlier to a time that has passed."
  expect refusal(() => end_extension(@lee, @set_id, "Ann"))
    == "Removing it would move a deadline earlier to a time that has passed."
}

fn Class.has_deadlines_moved(self) {
  extend(@lee, @set_id, "Bo", march("20 17:00"))
  extend(@lee, @set_id, "Bo", march("12 17:00"))
  expect refusal(() => change_set(@lee, @set_id, it => it.due = march("07 17:00")))
    == "The due time can't be moved earlier to a time that has passed."
  change_set(@lee, @set_id, it => it.due = march("15 17:00"))
  for student in [@ann, @bo, @cy] {
    expect student.send(Server.homework.list())[0].deadline == march("15 17:00")
  }

  end_extension(@lee, @set_id, "Ann")
}

fn Class.has_a_problem_withdrawn(self) {
  set_published(@lee, @b, false)
  expect @row("Ann") == "On time, On time, On time: 2 0 2 1 2"
  expect own_list(@ann) == ["Week 3, 2 of 2: A On time, B On time (Withdrawn), C On time"]
  expect @ann.send(Server.working.sheet(@b)).is_withdrawn
  expect own_list(@bo) == ["Week 3, 0 of 2: A In progress, C Not started"]
  expect answers_about(@bo, @b) == answers_about(@bo, "missing")

  corrected = @lee.send(Server.authoring.duplicate(@b))
  change = Edit.of(wording("B", "1 1 2; 2 2 5"), wording("B2", "1 1 2; 2 3 5"))
  _ = @lee.send(Server.authoring.update(corrected, change))
  change_set(@lee, @set_id, it => it.problem_ids.push(corrected))
  expect @lee.send(Server.mark_book.one(@set_id)).rows.map(row => row.totals.out_of) == [3, 3, 3]
  expect refusal(() => delete_set(@lee, @set_id)).contains("can't be deleted")
  expect refusal(() => change_set(@lee, @set_id, it => it.opens = march("02 09:00")))
    .contains("opening time is fixed")
  expect refusal(() => change_set(@lee, @set_id, it => _ = it.problem_ids.remove(0)))
    .contains("can't be taken out")
}

fn Class.is_downloaded(self) {
  _ = joined("sum", full_name: "=SUM(1,2)")
  _ = joined("zoe", full_name: `Zoë "Z" Ng, Jr`)
  rows = file_rows(@lee, @set_id)
  expect rows.map(row => row[0]) == ["Name", "'=SUM(1,2)", "Ann", "Bo", "Cy", `Zoë "Z" Ng, Jr`]
  expect rows[2][1..].join("|")
    == "Ann@example.com|On time|On time|On time|Not started|2027-03-15 17:00|2|0|3|1|2"

  tab = tab_in("America/New_York", "admin")
  tab.visit("/sets/{@set_id}")
  expect shown_rows(tab).map(row => row.replace("Mar 15, 2027, 1:00 PM", "2027-03-15 17:00"))
    == rows[1..].map(row => (row[7..] + [row[6]] + row[2..6]).join("; "))
  tab.close()

  expect @cy.send(Server.mark_book.one(@set_id)) fails e and e.kind is :forbidden
  expect @cy.get("/sets/{@set_id}/marks.csv").status() == 403
  more_time: Edit<state.Minute?> = Edit.of(none, some(march("20 17:00")))
  expect @cy.send(
    Server.extensions.give(@set_id, row_of(@lee, @set_id, "Cy").id, more_time)
  ) fails e and e.kind is :forbidden
}

fn Class.has_a_set_deleted(self) {
  d = hidden(@lee, "D")
  next_id = add_set(@lee, plan("Week 4", "22 09:00", "29 17:00", [d]))
  expect refusal(() => change_set(@lee, @set_id, it => it.problem_ids.push(d)))
    == "“D” is already in another set."
  delete_set(@lee, next_id)
  expect not as_seen(@lee, d).value.is_published
  for day in ["21", "23"] {
    set_clock(march("{day} 12:00"))
    expect own_list(@cy).size == 1 and @cy.send(Server.problems.list()).is_empty()
    expect answers_about(@cy, d) == answers_about(@cy, "missing")
  }

  too_many = List.filled_by(21, number => hidden(@lee, "Number {number}"))
  for (bad, reason) in [
    (plan("Bad", "24 09:00", "24 09:00", []), "The due time has to be after the opening time."),
    (plan("Bad", "22 09:00", "23 11:59", []), "A new set can't be due in the past."),
    (plan("Bad", "24 09:00", "29 17:00", too_many), "A set can have up to 20 problems."),
  ] {
    expect refusal(() => _ = add_set(@lee, bad)) == reason
  }
}

fn Class.is_restarted(self) {
  (book, hers) = (@lee.send(Server.mark_book.one(@set_id)), @sent_to(@ann))
  kill()
  start([])
  expect @lee.send(Server.mark_book.one(@set_id)) == book and @sent_to(@ann) == hers
  expect row_of(@lee, @set_id, "Bo").extension == march("12 17:00")
}
