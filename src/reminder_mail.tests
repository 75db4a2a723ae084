import ./helpers/clock { march }
import ./state { HomeworkSet }

test "a job from before sendings were recorded is named, unless its set has had a sending since" {
  saved = `{"student_id": "ann", "set_id": "week", "set_title": "Week",`
    + `"deadline": "2027-03-08T17:00:00.000Z", "titles_left": ["A"]}`
  reminder = json.decode<Reminder>(saved)
  var before = State {}, tx = saved_state.fake_tx("", march("02 09:00"))
  before.sets.put("week", HomeworkSet {
    title: "Week",
    opens: march("01 09:00"),
    due: march("08 17:00"),
  })

  (bos_sending, is_named) = each(("", true), ("newer", false))
  before.deliveries.put(("week", "bo"), Delivery { sending_id: bos_sending, fate: :sent })

  var db = copy before
  record_old_job(edit db, reminder)
  saved_state.run_rules(before, db, edit tx)
  expect tx.broken_rule is none
  expect (db.deliveries.get(("week", "ann"))?.fate == Fate.waiting) == is_named
  save_fate(edit db, edit tx, reminder, :given_up)
  expect (db.deliveries.get(("week", "ann"))?.fate == Fate.given_up) == is_named
}
