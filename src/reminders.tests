// Pressing Send reminders: when it's refused, who is reminded, and how often.
import tasks
import test_tabs { css }
import server/scenarios { checkpoint, wait }
import ./helpers/accounts { invited, joined, signed_in }
import ./helpers/clock { march, set_clock }
import ./helpers/lecturer { add_set, hidden, week }
import ./helpers/mailbox { mails, remind }
import ./helpers/refusals { refusal }
import ./helpers/student { Solver }
import ./main { play }
import ./mark_book
import ./people

test "of those in the mark book, only current students are reminded" with scenarios {
  play(() => {
    (lee, _) = (signed_in("admin"), joined("ann"))
    ((bo, bo_id), (cy, cy_id)) = (invited("bo"), invited("cy"))
    a = hidden(lee, "A")
    id = add_set(lee, week([a]))
    _ = (Solver(bo, a), Solver(cy, a))
    lee.send(Server.people.set_disabled(bo_id, true))
    lee.send(Server.people.set_role(cy_id, :lecturer))
    since = checkpoint()
    expect lee.send(Server.mark_book.one(id)).rows.size == 3 and remind(lee, id) == 1
    expect mails(since) == ["ann; Reminder: Week; 2027-03-08 17:00 UTC; A"]
  })
}

test "no reminder tells of a set before it opens" with scenarios {
  play(() => {
    (lee, _) = (signed_in("admin"), joined("ann"))
    id = add_set(lee, week([hidden(lee, "A")], opens: "02 09:00"))
    set_clock(march("02 08:59"))
    since = checkpoint()
    for call in [Server.reminders.count(id), Server.reminders.send(id)] {
      expect refusal(() => _ = lee.send(call)) == "Reminders can't be sent until the set opens."
    }

    expect refusal(() => _ = remind(lee, "missing")) == "That set has been deleted."
    set_clock(march("02 09:00"))
    expect mails(since).is_empty() and remind(lee, id) == 1 and mails(since).size == 1
  })
}

test "a request that arrives twice at once counts once, and another lecturer's counts too"
    with scenarios {
  play(() => {
    (lee, (max, _), _) = (signed_in("admin"), invited("max", :lecturer), joined("ann"))
    id = add_set(lee, week([hidden(lee, "A")]))
    (retrying, since) =
      (lee.with_header("idempotency-key", "the-same-press-of-the-button"), checkpoint())
    (senders, sending) = ([copy retrying, retrying, max], Server.reminders.send(id))
    replies = simulate(only: [], () => tasks.map_index(3, i => senders[i].post_call(sending)))
    expect replies.all(reply => reply.status() == 200 and reply.body == "1")
    expect mails(since).size == 2 and lee.send(Server.reminders.unsent(id)).is_empty()
  })
}

test "a double click counts once, and the button can then be used again" with scenarios, test_tabs {
  play(() => {
    (lee, _) = (signed_in("admin"), joined("ann"))
    id = add_set(lee, week([hidden(lee, "A")]))
    (tab, since) = (lee.open_tab("/sets/{id}"), checkpoint())
    for round in 1..=2 {
      tab.double_click("Send reminders")
      expect tab.is_visible("Remind 1 student?") and not tab.is_visible("Reminded 1 student.")
      wait(1s)
      tab.double_click("Send")
      expect tab.is_visible("Reminded 1 student.") and tab.count(css("dialog")) == 0
      expect mails(since).size == round
    }
  })
}

test "work that's finished while the lecturer is being asked isn't chased"
    with scenarios, test_tabs {
  play(() => {
    (lee, ann, bo) = (signed_in("admin"), joined("ann"), joined("bo"))
    a = hidden(lee, "A")
    id = add_set(lee, week([a]))
    (tab, since) = (lee.open_tab("/sets/{id}"), checkpoint())
    for (student, question, answer) in [
      (ann, "Remind 2 students?", "Reminded 1 student."),
      (bo, "Remind 1 student?", "Nobody has work left."),
    ] {
      tab.click("Send reminders")
      expect tab.is_visible(question)
      Solver(student, a).finish()
      wait(5s)
      tab.click("Send")
      expect tab.is_visible(answer)
      expect mails(since) == ["bo; Reminder: Week; 2027-03-08 17:00 UTC; A"]
    }
  })
}

test "the screen says why a set that hasn't opened gets no reminders" with scenarios, test_tabs {
  play(() => {
    (lee, _) = (signed_in("admin"), joined("ann"))
    id = add_set(lee, week([hidden(lee, "A")], opens: "02 09:00"))
    tab = lee.open_tab("/sets/{id}")
    tab.click("Send reminders")
    expect tab.is_visible("Reminders can't be sent until the set opens.")
    expect tab.count(css("dialog")) == 0
  })
}
