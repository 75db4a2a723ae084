// What a reminder says, and what becomes of one that has to wait for the relay.
import server/scenarios { checkpoint, kill, listen_at, set_peer, start, wait, write }
import ./helpers/accounts { invited, joined, signed_in }
import ./helpers/clock { march }
import ./helpers/lecturer {
  add_set, change_set, delete_set, extend, hidden, row_of, set_published, week,
}
import ./helpers/mailbox { mails, remind }
import ./helpers/refusals { saved_rows }
import ./helpers/student { Solver }
import ./main { play }
import ./people
import ./reminders
import ./state { HomeworkSet }

test "a reminder has her own deadline, what she has left in the set's order, and a link"
    with scenarios {
  play(() => {
    (lee, ann, bo) = (signed_in("admin"), joined("ann"), joined("bo"))
    (a, b, c, d) = (hidden(lee, "A"), hidden(lee, "B"), hidden(lee, "C"), hidden(lee, "D"))
    id = add_set(lee, week([d, c, b, a]))
    _ = add_set(lee, week([hidden(lee, "A")]))
    Solver(ann, c).finish()
    _ = (Solver(ann, a), Solver(bo, b))
    set_published(lee, b, false)
    extend(lee, id, "bo", march("09 07:05"))
    (since, saved) = (checkpoint(), saved_rows())
    expect lee.send(Server.reminders.count(id)) == 2 and mails(since).is_empty()
    expect remind(lee, id) == 2
    expect mails(since) == [
      "ann; Reminder: Week; 2027-03-08 17:00 UTC; D, A",
      "bo; Reminder: Week; 2027-03-09 07:05 UTC; D, C, A",
    ]
    expect since.outgoing_calls("MAIL ann@example.com")[0].body.lines() == [
      "Your deadline for Week: 2027-03-08 17:00 UTC",
      "",
      "You have left to finish:",
      "- D",
      "- A",
      "",
      "Open the coach at https://app.example",
    ]
    expect saved_rows() == saved
  })
}

test "odd titles and addresses don't stop a reminder, or add to its headers" with scenarios {
  play(() => {
    lee = signed_in("admin")
    lee.send(
      Server.people.invite(
        "Zoë",
        each("zoë@example.com", "zoe@müller.example", "o'neil+x@example.com"),
        :student,
      )
    )
    odd = hidden(lee, "Größe\u{0}\n.\n")
    id = add_set(lee, week([odd], title: "Übung\nBcc: eve@example.com"))
    wait(20s)
    since = checkpoint()
    expect remind(lee, id) == 1
    wait(20s)
    [mail] = since.outgoing_calls("MAIL") else panic("there's one")
    expect mail.header("subject") == "Reminder: Übung Bcc: eve@example.com"
    expect mail.body.contains("Größe") and mail.body.contains("https://app.example")
  })
}

test "a reminder that had to wait tells how things stood when it was confirmed" with scenarios {
  play(() => {
    (lee, ann) = (signed_in("admin"), joined("ann"))
    a = hidden(lee, "A")
    id = add_set(lee, week([a]))
    set_peer("smtp", :down)
    expect remind(lee, id) == 1
    change_set(lee, id, it => it.title = "Renamed")
    extend(lee, id, "ann", march("09 17:00"))
    Solver(ann, a).finish()
    kill()
    since = checkpoint()
    set_peer("smtp", :ok)
    start([])
    wait(1m)
    expect mails(since) == ["ann; Reminder: Week; 2027-03-08 17:00 UTC; A"]
  })
}

test "a waiting reminder is dropped if she has left, or if its set is no longer open"
    with scenarios {
  play(() => {
    (lee, _, (_, bo_id)) = (signed_in("admin"), joined("ann"), invited("bo"))
    lee.send(Server.people.invite("typo", "typo@example.com", :student))
    put_off = add_set(lee, week([hidden(lee, "B")], title: "Early"))
    id = add_set(lee, week([hidden(lee, "A")]))
    wait(20s)
    set_peer("smtp", :down)
    expect remind(lee, id) == 3 and remind(lee, put_off) == 3
    lee.send(Server.people.set_disabled(bo_id, true))
    lee.send(Server.people.withdraw(row_of(lee, id, "typo").id))
    change_set(lee, put_off, it => it.opens = march("02 09:00"))
    wait(5s)
    since = checkpoint()
    set_peer("smtp", :ok)
    wait(11m)
    expect mails(since) == ["ann; Reminder: Week; 2027-03-08 17:00 UTC; A"]
  })
}

test "deleting a set drops its waiting reminders, and no others" with scenarios {
  play(() => {
    (lee, _) = (signed_in("admin"), joined("ann"))
    gone = add_set(lee, week([hidden(lee, "A")], title: "Gone"))
    kept = add_set(lee, week([hidden(lee, "B")], title: "Kept"))
    set_peer("smtp", :down)
    expect remind(lee, gone) == 1 and remind(lee, kept) == 1
    (is_put_off, restarts) = (each(true, false), each(false, true))
    if is_put_off { change_set(lee, gone, it => it.opens = march("02 09:00")) }
    delete_set(lee, gone)
    if restarts { start([]) }
    since = checkpoint()
    set_peer("smtp", :ok)
    wait(11m)
    expect mails(since) == ["ann; Reminder: Kept; 2027-03-08 17:00 UTC; B"]
  })
}

test "a relay that's slow to greet isn't given the mail if the set has been deleted meanwhile"
    with scenarios {
  play(() => {
    (lee, _) = (signed_in("admin"), joined("ann"))
    (id, is_deleted) = (add_set(lee, week([hidden(lee, "A")])), each(true, false))
    listen_at("relay", 2525)
    start(["SMTP=127.0.0.1:2525"])
    expect remind(lee, id) == 1
    wait(2s)
    if is_deleted { delete_set(lee, id) }
    var heard = ""
    for reply in ["220 Hello", "250 Hello", "250 OK", "250 OK", "354 Go ahead"] {
      for part in write("relay", "{reply}\r\n", 1s) { heard.add(part.body) }
    }

    // A relay throws a mail away unless it ends with a dot.
    expect heard.contains("RCPT TO:<ann@example.com>")
      and heard.ends_with("\r\n.\r\n") != is_deleted
  })
}

test "a job from before sendings were recorded is named, unless its set has had a sending since" {
  saved = `{"student_id": "ann", "set_id": "week", "set_title": "Week",`
    + `"deadline": "2027-03-08T17:00:00.000Z", "titles_left": ["A"]}`
  reminder = json.decode<Reminder>(saved)
  var before = State {}, tx = saved_state.fake_tx("", march("02 09:00"))
  before.sets.put("week", HomeworkSet {
    title: "Week",
    opens: march("01 09:00"),
    due: march("08 17:00"),
  })

  (bos_sending, is_named) = each((unrecorded_sending, true), ("newer", false))
  before.deliveries.put(("week", "bo"), Delivery { sending_id: bos_sending, fate: :sent })

  var db = copy before
  record_old_job(edit db, reminder)
  saved_state.run_rules(before, db, edit tx)
  expect tx.broken_rule is none
  expect (db.deliveries.get(("week", "ann"))?.fate == Fate.waiting) == is_named
  save_fate(edit db, edit tx, reminder, :given_up)
  expect (db.deliveries.get(("week", "ann"))?.fate == Fate.given_up) == is_named
}
