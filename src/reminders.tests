import tasks
import test_tabs { css }
import server/scenarios { checkpoint, kill, listen_at, set_peer, start, wait, write }
import ./helpers/accounts { invited, joined, signed_in }
import ./helpers/clock { march, set_clock }
import ./helpers/lecturer {
  add_set, change_set, delete_set, extend, hidden, row_of, set_published, week,
}
import ./helpers/mailbox { mails, remind }
import ./helpers/refusals { refusal, saved_rows }
import ./helpers/student { Solver }
import ./main { play }
import ./mark_book
import ./people

test "a reminder has her own deadline, what she has left in the set's order, and a link"
    with scenarios {
  play(() => {
    (lee, ann, bo) = (signed_in("admin"), joined("ann"), joined("bo"))
    (a, b, c, d) = (hidden(lee, "A"), hidden(lee, "B"), hidden(lee, "C"), hidden(lee, "D"))
    id = add_set(lee, week([d, c, b, a]))
    _ = add_set(lee, week([hidden(lee, "A")]))
    Solver(ann, c).finish()
    _ = (Solver(ann, a), Solver(bo, b))
    set_published(lee, b, false)
    extend(lee, id, "bo", march("09 07:05"))
    (since, saved) = (checkpoint(), saved_rows())
    expect lee.send(Server.reminders.count(id)) == 2 and mails(since).is_empty()
    expect remind(lee, id) == 2
    expect mails(since) == [
      "ann; Reminder: Week; 2027-03-08 17:00 UTC; D, A",
      "bo; Reminder: Week; 2027-03-09 07:05 UTC; D, C, A",
    ]
    expect since.outgoing_calls("MAIL ann@example.com")[0].body.lines() == [
      "Your deadline for Week: 2027-03-08 17:00 UTC",
      "",
      "You have left to finish:",
      "- D",
      "- A",
      "",
      "Open the coach at https://app.example",
    ]
    expect saved_rows() == saved
  })
}

test "of those in the mark book, only current students are reminded" with scenarios {
  play(() => {
    (lee, _) = (signed_in("admin"), joined("ann"))
    ((bo, bo_id), (cy, cy_id)) = (invited("bo"), invited("cy"))
    a = hidden(lee, "A")
    id = add_set(lee, week([a]))
    _ = (Solver(bo, a), Solver(cy, a))
    lee.send(Server.people.set_disabled(bo_id, true))
    lee.send(Server.people.set_role(cy_id, :lecturer))
    since = checkpoint()
    expect lee.send(Server.mark_book.one(id)).rows.size == 3 and remind(lee, id) == 1
    expect mails(since) == ["ann; Reminder: Week; 2027-03-08 17:00 UTC; A"]
  })
}

test "no reminder tells of a set before it opens" with scenarios {
  play(() => {
    (lee, _) = (signed_in("admin"), joined("ann"))
    id = add_set(lee, week([hidden(lee, "A")], opens: "02 09:00"))
    set_clock(march("02 08:59"))
    since = checkpoint()
    for call in [Server.reminders.count(id), Server.reminders.send(id)] {
      expect refusal(() => _ = lee.send(call)) == "Reminders can't be sent until the set opens."
    }

    expect refusal(() => _ = remind(lee, "missing")) == "That set has been deleted."
    set_clock(march("02 09:00"))
    expect mails(since).is_empty() and remind(lee, id) == 1 and mails(since).size == 1
  })
}

test "a reminder that had to wait tells how things stood when it was confirmed" with scenarios {
  play(() => {
    (lee, ann) = (signed_in("admin"), joined("ann"))
    a = hidden(lee, "A")
    id = add_set(lee, week([a]))
    set_peer("smtp", :down)
    expect remind(lee, id) == 1
    change_set(lee, id, it => it.title = "Renamed")
    extend(lee, id, "ann", march("09 17:00"))
    Solver(ann, a).finish()
    kill()
    since = checkpoint()
    set_peer("smtp", :ok)
    start([])
    wait(1m)
    expect mails(since) == ["ann; Reminder: Week; 2027-03-08 17:00 UTC; A"]
  })
}

test "a waiting reminder is dropped if she has left, or if its set is no longer open"
    with scenarios {
  play(() => {
    (lee, _, (_, bo_id)) = (signed_in("admin"), joined("ann"), invited("bo"))
    lee.send(Server.people.invite("typo", "typo@example.com", :student))
    put_off = add_set(lee, week([hidden(lee, "B")], title: "Early"))
    id = add_set(lee, week([hidden(lee, "A")]))
    wait(20s)
    set_peer("smtp", :down)
    expect remind(lee, id) == 3 and remind(lee, put_off) == 3
    lee.send(Server.people.set_disabled(bo_id, true))
    lee.send(Server.people.withdraw(row_of(lee, id, "typo").id))
    change_set(lee, put_off, it => it.opens = march("02 09:00"))
    wait(5s)
    since = checkpoint()
    set_peer("smtp", :ok)
    wait(11m)
    expect mails(since) == ["ann; Reminder: Week; 2027-03-08 17:00 UTC; A"]
  })
}

test "deleting a set drops its waiting reminders, and no others" with scenarios {
  play(() => {
    (lee, _) = (signed_in("admin"), joined("ann"))
    gone = add_set(lee, week([hidden(lee, "A")], title: "Gone"))
    kept = add_set(lee, week([hidden(lee, "B")], title: "Kept"))
    set_peer("smtp", :down)
    expect remind(lee, gone) == 1 and remind(lee, kept) == 1
    (is_put_off, restarts) = (each(true, false), each(false, true))
    if is_put_off { change_set(lee, gone, it => it.opens = march("02 09:00")) }
    delete_set(lee, gone)
    if restarts { start([]) }
    since = checkpoint()
    set_peer("smtp", :ok)
    wait(11m)
    expect mails(since) == ["ann; Reminder: Kept; 2027-03-08 17:00 UTC; B"]
  })
}

test "a relay that's slow to greet isn't given the mail if the set has been deleted meanwhile"
    with scenarios {
  play(() => {
    (lee, _) = (signed_in("admin"), joined("ann"))
    (id, is_deleted) = (add_set(lee, week([hidden(lee, "A")])), each(true, false))
    listen_at("relay", 2525)
    start(["SMTP=127.0.0.1:2525"])
    expect remind(lee, id) == 1
    wait(2s)
    if is_deleted { delete_set(lee, id) }
    var heard = ""
    for reply in ["220 Hello", "250 Hello", "250 OK", "250 OK", "354 Go ahead"] {
      for part in write("relay", "{reply}\r\n", 1s) { heard.add(part.body) }
    }

    // A relay throws a mail away unless it ends with a dot.
    expect heard.contains("RCPT TO:<ann@example.com>")
      and heard.ends_with("\r\n.\r\n") != is_deleted
  })
}

test "odd titles and addresses don't stop a reminder, or add to its headers" with scenarios {
  play(() => {
    lee = signed_in("admin")
    lee.send(
      Server.people.invite(
        "Zoë",
        each("zoë@example.com", "zoe@müller.example", "o'neil+x@example.com"),
        :student,
      )
    )
    odd = hidden(lee, "Größe\u{0}\n.\n")
    id = add_set(lee, week([odd], title: "Übung\nBcc: eve@example.com"))
    wait(20s)
    since = checkpoint()
    expect remind(lee, id) == 1
    wait(20s)
    [mail] = since.outgoing_calls("MAIL") else panic("there's one")
    expect mail.header("subject") == "Reminder: Übung Bcc: eve@example.com"
    expect mail.body.contains("Größe") and mail.body.contains("https://app.example")
  })
}

test "a request that arrives twice at once counts once, and another lecturer's counts too"
    with scenarios {
  play(() => {
    (lee, (max, _), _) = (signed_in("admin"), invited("max", :lecturer), joined("ann"))
    id = add_set(lee, week([hidden(lee, "A")]))
    (retrying, since) =
      (lee.with_header("idempotency-key", "the-same-press-of-the-button"), checkpoint())
    (senders, sending) = ([copy retrying, retrying, max], Server.reminders.send(id))
    replies = simulate(only: [], () => tasks.map_index(3, i => senders[i].post_call(sending)))
    expect replies.all(reply => reply.status() == 200 and reply.body == "1")
    expect mails(since).size == 2 and lee.send(Server.reminders.unsent(id)).is_empty()
  })
}

test "a double click counts once, and the button can then be used again" with scenarios, test_tabs {
  play(() => {
    (lee, _) = (signed_in("admin"), joined("ann"))
    id = add_set(lee, week([hidden(lee, "A")]))
    (tab, since) = (lee.open_tab("/sets/{id}"), checkpoint())
    for round in 1..=2 {
      tab.double_click("Send reminders")
      expect tab.is_visible("Remind 1 student?") and not tab.is_visible("Reminded 1 student.")
      wait(1s)
      tab.double_click("Send")
      expect tab.is_visible("Reminded 1 student.") and tab.count(css("dialog")) == 0
      expect mails(since).size == round
    }
  })
}

test "work that's finished while the lecturer is being asked isn't chased"
    with scenarios, test_tabs {
  play(() => {
    (lee, ann, bo) = (signed_in("admin"), joined("ann"), joined("bo"))
    a = hidden(lee, "A")
    id = add_set(lee, week([a]))
    (tab, since) = (lee.open_tab("/sets/{id}"), checkpoint())
    for (student, question, answer) in [
      (ann, "Remind 2 students?", "Reminded 1 student."),
      (bo, "Remind 1 student?", "Nobody has work left."),
    ] {
      tab.click("Send reminders")
      expect tab.is_visible(question)
      Solver(student, a).finish()
      wait(5s)
      tab.click("Send")
      expect tab.is_visible(answer)
      expect mails(since) == ["bo; Reminder: Week; 2027-03-08 17:00 UTC; A"]
    }
  })
}

test "the screen says why a set that hasn't opened gets no reminders" with scenarios, test_tabs {
  play(() => {
    (lee, _) = (signed_in("admin"), joined("ann"))
    id = add_set(lee, week([hidden(lee, "A")], opens: "02 09:00"))
    tab = lee.open_tab("/sets/{id}")
    tab.click("Send reminders")
    expect tab.is_visible("Reminders can't be sent until the set opens.")
    expect tab.count(css("dialog")) == 0
  })
}
