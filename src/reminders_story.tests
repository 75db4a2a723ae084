// One class's reminders from start to end. Ann has finished, Bo is partway, Cy has an extension, Di
// is only invited, and Ed's account is disabled.
import test_tabs { BrowserTab }
import server/scenarios {
  TestClient, anonymous, becomes_true, checkpoint, kill, set_peer, start, wait,
}
import ./helpers/accounts { invited, joined, signed_in }
import ./helpers/clock { march, set_clock }
import ./helpers/lecturer { add_set, extend, file_rows, hidden, plan, row_of, set_published }
import ./helpers/mailbox { mails, remind }
import ./helpers/student { Solver }
import ./main { play }
import ./people
import ./reminders

data Class {
  lee: TestClient,
  tab: BrowserTab,
  ann: TestClient,
  bo: TestClient,
  cy: TestClient,
  set_id: Text,
  b: Text,
  c: Text,
}

test "a week's homework is chased, through a lost reply, an outage and a restart"
    with scenarios, test_tabs {
  set_time_limit(2m)
  play(() => {
    class = week_five()
    class.is_spared_by_cancelling()
    class.is_reminded()
    class.is_reminded_once_by_a_retry()
    class.is_reminded_after_an_outage()
    class.gets_nothing_from_a_refusal()
    class.has_nothing_left()
  })
}

fn week_five() -> Class {
  set_clock(march("05 09:00"))
  (lee, ann, bo, cy, (ed, ed_id)) =
    (signed_in("admin"), joined("ann"), joined("bo"), joined("cy"), invited("ed"))
  lee.send(Server.people.invite("di", "di@example.com", :student))
  (a, b, c) = (hidden(lee, "A"), hidden(lee, "B"), hidden(lee, "C"))
  set_id = add_set(lee, plan("Week 5", "05 09:00", "12 17:00", [a, b, c]))
  for id in [a, b, c] { Solver(ann, id).finish() }
  Solver(bo, a).finish()
  _ = (Solver(bo, b), Solver(ed, a))
  extend(lee, set_id, "cy", march("15 12:00"))
  lee.send(Server.people.set_disabled(ed_id, true))
  wait(20s)  // for Di's invitation to go
  set_clock(march("10 12:00"))
  Class { tab: lee.open_tab("/sets/{set_id}"), lee, ann, bo, cy, set_id, b, c }
}

fn Class.press_and_confirm(self) {
  @tab.click("Send reminders")
  @tab.click("Send")
}

fn Class.is_spared_by_cancelling(self) {
  since = checkpoint()
  @tab.click("Send reminders")
  expect @tab.is_visible("Remind 3 students?")
  @tab.click("Cancel")
  expect mails(since).is_empty() and not @tab.screen().contains("Reminded")
}

fn Class.is_reminded(self) {
  (since, file) = (checkpoint(), file_rows(@lee, @set_id))
  @press_and_confirm()
  expect @tab.is_visible("Reminded 3 students.")
  expect mails(since) == [
    "bo; Reminder: Week 5; 2027-03-12 17:00 UTC; B, C",
    "cy; Reminder: Week 5; 2027-03-15 12:00 UTC; A, B, C",
    "di; Reminder: Week 5; 2027-03-12 17:00 UTC; A, B, C",
  ]
  expect file_rows(@lee, @set_id) == file
}

fn Class.is_reminded_once_by_a_retry(self) {
  set_clock(march("13 12:00"))
  Solver(@bo, @b).finish()
  expect row_of(@lee, @set_id, "bo").marks[1] is :late
  since = checkpoint()
  @tab.set_network(:lost_reply(1))
  @press_and_confirm()
  expect not @tab.is_visible("Reminded 3 students.")
  expect becomes_true(30s, () => @tab.is_visible("Reminded 3 students."))
  expect mails(since) == [
    "bo; Reminder: Week 5; 2027-03-12 17:00 UTC; C",
    "cy; Reminder: Week 5; 2027-03-15 12:00 UTC; A, B, C",
    "di; Reminder: Week 5; 2027-03-12 17:00 UTC; A, B, C",
  ]
}

fn Class.is_reminded_after_an_outage(self) {
  set_published(@lee, @c, false)
  set_peer("smtp", :down)
  since = checkpoint()
  @press_and_confirm()
  expect @tab.is_visible("Reminded 2 students.") and mails(since).is_empty()
  kill()
  start([])
  set_peer("smtp", :ok)
  wait(1m)
  expect mails(since) == [
    "cy; Reminder: Week 5; 2027-03-15 12:00 UTC; A, B",
    "di; Reminder: Week 5; 2027-03-12 17:00 UTC; A, B",
  ]
}

fn Class.gets_nothing_from_a_refusal(self) {
  since = checkpoint()
  for call in [Server.reminders.count(@set_id), Server.reminders.send(@set_id)] {
    expect @cy.send(call) fails e and e.kind is :forbidden
    expect anonymous().send(call) fails e and e.kind is :signed_out
  }

  start(["MAIL_FROM="])
  @tab.click("Send reminders")
  expect @tab.is_visible("This site can't send email yet.")
  expect remind(@lee, @set_id) fails e and e.message == "This site can't send email yet."
  start(["MAIL_FROM=app@example.com"])
  expect mails(since).is_empty()
}

fn Class.has_nothing_left(self) {
  (di, _) = invited("di")
  d = hidden(@lee, "D")
  id = add_set(@lee, plan("Week 6", "12 09:00", "19 17:00", [d]))
  for student in [@ann, @bo, @cy, di] { Solver(student, d).finish() }
  since = checkpoint()
  @tab.visit("/sets/{id}")
  @tab.click("Send reminders")
  expect @tab.is_visible("Nobody has work left.")
  expect remind(@lee, id) == 0 and mails(since).is_empty()
}
