import test_tabs { css }
import server/scenarios { becomes_true }
import ./helpers/accounts { joined, signed_in, tab_in }
import ./helpers/clock { march, set_clock }
import ./helpers/lecturer { add_set, hidden, plan, published, set_published, week }
import ./helpers/student { own_list, Solver, warm_up }
import ./main { play }
import ./problems

test "a set comes onto her screen as it opens, ahead of the other problems"
    with scenarios, test_tabs {
  play(() => {
    (lee, _) = (signed_in("admin"), joined("ann"))
    _ = published(lee, "Loose", "2 4")
    (b, a) = (hidden(lee, "B"), hidden(lee, "A"))
    _ = add_set(lee, week([a, b], opens: "01 09:02"))
    tab = tab_in("America/New_York", "ann")
    expect tab.texts(css("h2")) == ["Loose"] and not tab.received_text().contains("Week")
    expect becomes_true(125s, () => tab.is_visible("0 of 2 finished"))
    expect tab.texts(css("h2")) == ["Week", "A", "B", "Other problems", "Loose"]
    expect tab.is_visible("Due Mar 8, 2027, 12:00 PM") and tab.is_visible("You've finished 0 of 1.")
    tab.visit("/work/{a}")
    expect tab.is_visible("Due Mar 8, 2027, 12:00 PM") and not tab.is_visible("Withdrawn")
  })
}

test "sets with work left lead, earliest deadline first" with scenarios {
  play(() => {
    (lee, ann) = (signed_in("admin"), joined("ann"))
    (a, b, c, d) = (hidden(lee, "A"), hidden(lee, "B"), hidden(lee, "C"), hidden(lee, "D"))
    sets: List<(state.Title, Str, List<Text>)> = [
      ("Last", "09 17:00", [a]),
      ("Done", "03 17:00", [b]),
      ("Faulty", "04 17:00", [c]),
      ("Empty", "02 17:00", []),
      ("Next", "08 17:00", [d]),
    ]

    for (title, due, ids) in sets { _ = add_set(lee, plan(title, "01 09:00", due, ids)) }

    Solver(ann, b).finish()
    _ = (Solver(ann, c), Solver(ann, d))
    set_published(lee, c, false)
    expect own_list(ann) == [
      "Next, 0 of 1: D In progress",
      "Last, 0 of 1: A Not started",
      "Empty, 0 of 0: ",
      "Done, 1 of 1: B On time",
      "Faulty, 0 of 0: C In progress (Withdrawn)",
    ]
  })
}

test "she can work after the deadline, and keeps a withdrawn problem that she had started"
    with scenarios, test_tabs {
  play(() => {
    (lee, ann, bo) = (signed_in("admin"), joined("ann"), joined("bo"))
    (a, b) = (hidden(lee, "A", warm_up), hidden(lee, "B"))
    _ = add_set(lee, week([a, b]))
    Solver(ann, a).finish()
    set_clock(march("08 17:01"))
    Solver(ann, b).finish()
    set_published(lee, a, false)
    expect own_list(bo) == ["Week, 0 of 1: B Not started"]

    tab = ann.open_tab("/")
    expect tab.texts(css(".set .badge")) == ["On time", "Withdrawn", "Late"]
    expect tab.is_visible("1 of 1 finished") and not tab.is_visible("There are no problems yet.")
    tab.click("A")
    expect tab.is_visible("Withdrawn")
    set_published(lee, a, true)
    expect own_list(ann) == ["Week, 2 of 2: A On time, B Late"]
  })
}

test "if the clock is set back before a set's opening, she keeps just what she had started"
    with scenarios {
  play(() => {
    (lee, ann) = (signed_in("admin"), joined("ann"))
    (a, b) = (hidden(lee, "A"), hidden(lee, "B"))
    _ = add_set(lee, week([a, b]))
    solver = Solver(ann, a)
    set_clock(march("01 08:00"))
    expect own_list(ann).is_empty() and ann.send(Server.problems.list()).map(it => it.id) == [a]
    solver.finish()
  })
}
