import tasks
import test_tabs { css }
import server/scenarios { checkpoint, stored_rows }
import ./helpers/accounts { invited, joined, signed_in, tab_in }
import ./helpers/clock { march, set_clock }
import ./helpers/lecturer {
  add_set, change_set, delete_set, end_extension, extend, file_rows, hidden, plan, row_of, week,
}
import ./helpers/mailbox { mails, remind }
import ./helpers/refusals { refusal }
import ./helpers/screens { shown_rows }
import ./helpers/student { own_list, Solver }
import ./homework
import ./main { play }
import ./people

test "an extension is after the due time, is for a student, and goes with its set" with scenarios {
  play(() => {
    (lee, ann, (_, max_id)) = (signed_in("admin"), joined("ann"), invited("max", :lecturer))
    id = add_set(lee, week([hidden(lee, "A")]))
    expect refusal(() => extend(lee, id, "ann", march("08 17:00")))
      == "An extension has to be after the set's due time."
    for other in [max_id, "missing"] {
      giving = Server.extensions.give(id, other, Edit.of(none, some(march("09 17:00"))))
      expect refusal(() => _ = lee.send(giving)) == "That student isn't in this mark book."
    }

    extend(lee, id, "ann", march("08 17:01"))
    end_extension(lee, id, "ann")
    _ = add_set(lee, plan("Next", "01 09:00", "09 17:00", []))
    extend(lee, id, "ann", march("10 17:00"))
    expect ann.send(Server.homework.list()).map(it => (it.title, it.deadline))
      == [("Week", march("10 17:00")), ("Next", march("09 17:00"))]
    delete_set(lee, id)
    expect stored_rows("extensions").is_empty()
  })
}

test "an extension that the due time has overtaken counts again if that's moved back"
    with scenarios {
  play(() => {
    (lee, _) = (signed_in("admin"), joined("ann"))
    id = add_set(lee, week([hidden(lee, "A")]))
    extend(lee, id, "ann", march("10 17:00"))
    change_set(lee, id, it => it.due = march("12 17:00"))
    expect row_of(lee, id, "ann").deadline == march("12 17:00")
    change_set(lee, id, it => it.due = march("09 17:00"))
    expect row_of(lee, id, "ann").deadline == march("10 17:00")
  })
}

test "a problem that's added after the due time is chased, and is Late without an extension"
    with scenarios {
  play(() => {
    (lee, ann) = (signed_in("admin"), joined("ann"))
    a = hidden(lee, "A")
    id = add_set(lee, week([a]))
    Solver(ann, a).finish()
    set_clock(march("09 10:00"))
    b = hidden(lee, "B")
    change_set(lee, id, it => it.problem_ids.push(b))
    expect own_list(ann) == ["Week, 1 of 2: A On time, B Not started"]
    since = checkpoint()
    expect remind(lee, id) == 1 and mails(since) == ["ann; Reminder: Week; 2027-03-08 17:00 UTC; B"]

    Solver(ann, b).finish()
    expect own_list(ann) == ["Week, 2 of 2: A On time, B Late"]
    extend(lee, id, "ann", march("09 12:00"))
    expect own_list(ann) == ["Week, 2 of 2: A On time, B On time"]
  })
}

test "someone whose invitation is deleted has no extension when she's invited again"
    with scenarios {
  play(() => {
    lee = signed_in("admin")
    id = add_set(lee, week([hidden(lee, "A")]))
    lee.send(Server.people.invite("di", "di@example.com", :student))
    extend(lee, id, "di", march("10 17:00"))
    lee.send(Server.people.withdraw(row_of(lee, id, "di").id))
    lee.send(Server.people.invite("di", "di@example.com", :student))
    expect file_rows(lee, id)[1..].map(row => row.join("|"))
      == ["di|di@example.com|Not started|2027-03-08 17:00|0|0|1|0|0"]
  })
}

test "work that's on time stays so, even if the server's clock is set back" with scenarios {
  play(() => {
    (lee, ann) = (signed_in("admin"), joined("ann"))
    a = hidden(lee, "A")
    id = add_set(lee, week([a]))
    is_extended = each(false, true)
    if is_extended { extend(lee, id, "ann", march("10 17:00")) }
    set_clock(march(if is_extended { "09 12:00" } else { "07 12:00" }))
    Solver(ann, a).finish()
    set_clock(march("05 12:00"))
    reason = refusal(() => {
      if is_extended {
        end_extension(lee, id, "ann")
      } else {
        change_set(lee, id, it => it.due = march("06 12:00"))
      }
    })

    expect reason == "That would make work Late that's now On time."
    expect own_list(ann) == ["Week, 1 of 1: A On time"]
  })
}

test "of two extensions given at once, the second doesn't replace the first" with scenarios {
  play(() => {
    (lecturers, (_, ann_id)) = ([signed_in("admin"), invited("max", :lecturer).0], invited("ann"))
    id = add_set(lecturers[0], week([hidden(lecturers[0], "A")]))
    times: List<Minute> = [march("09 17:00"), march("10 17:00")]
    giving = times.map(until => Server.extensions.give(id, ann_id, Edit.of(none, some(until))))
    replies = simulate(only: [], () => tasks.map_index(2, i => lecturers[i].post_call(giving[i])))
    expect replies.count(reply => reply.status() == 200) == 1
    winner = if replies[0].status() == 200 { 0 } else { 1 }
    expect row_of(lecturers[0], id, "ann").deadline == times[winner]
    stale = Server.extensions.remove(id, ann_id, Seen.of(some(times[1 - winner])))
    expect lecturers[0].send(stale) fails e and e.code == "changed_elsewhere"
  })
}

test "a lecturer gives, changes and removes an extension from the mark book"
    with scenarios, test_tabs {
  play(() => {
    (lee, ann, _) = (signed_in("admin"), joined("ann"), joined("bo"))
    a = hidden(lee, "A")
    id = add_set(lee, week([a]))
    set_clock(march("08 17:30"))
    Solver(ann, a).finish()
    set_clock(march("09 10:00"))
    tab = tab_in("America/New_York", "admin")
    tab.visit("/sets/{id}")
    tab.click("Extension for ann")
    tab.type("Until", "2027-03-08T13:00")
    tab.click("Save")
    expect shown_rows(tab) == [
      "1; 0; 1; 0; 1; Mar 8, 2027, 1:00 PM Extended; On time",
      "0; 0; 1; 0; 0; Mar 8, 2027, 12:00 PM; Not started",
    ]
    expect ann.open_tab("/work/{a}").is_visible("Due Mar 8, 2027, 6:00 PM")

    tab.click("Extension for ann")
    expect tab.value("Until") == "2027-03-08T13:00"
    tab.type("Until", "2027-03-08T12:59")
    tab.click("Save")
    expect tab.is_visible("A deadline can't be moved earlier to a time that has passed.")
    tab.click("Remove")
    expect tab.is_visible("Removing it would move a deadline earlier to a time that has passed.")
    change_set(lee, id, it => it.due = march("15 17:00"))
    tab.click("Remove")
    expect tab.count(css("dialog")) == 0 and row_of(lee, id, "ann").extension is none
  })
}
