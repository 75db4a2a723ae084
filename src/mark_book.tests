import test_tabs { css }
import server/scenarios { becomes_true, wait }
import ./helpers/accounts { invited, joined, signed_in }
import ./helpers/clock { march, set_clock }
import ./helpers/lecturer {
  add_set, change_set, extend, file_rows, hidden, published, set_published, week,
}
import ./helpers/screens { shown_rows }
import ./helpers/student { Solver, swap, warm_up }
import ./main { play }
import ./people

test "the mark book has each student's marks and totals, and leads to her replays"
    with scenarios, test_tabs {
  play(() => {
    (lee, bo, ann) = (signed_in("admin"), joined("bo"), joined("ann"))
    (b, a, c) = (hidden(lee, "B"), hidden(lee, "A", warm_up), hidden(lee, "C"))
    id = add_set(lee, week([a, b, c]))
    anns = Solver(ann, a)
    anns.submit(swap(1, 2), warm_up)
    anns.finish()
    _ = Solver(bo, c).ask()
    set_clock(march("08 17:01"))
    Solver(ann, b).finish()

    tab = lee.open_tab("/sets/{id}")
    expect tab.texts(css(".mark-book thead th"))
      == ["Student", "On time", "Late", "Out of", "Slips", "Hints", "Deadline", "A", "B", "C"]
    expect shown_rows(tab) == [
      "1; 1; 3; 1; 5; Mar 8, 2027, 5:00 PM; On time; Late; Not started",
      "0; 0; 3; 0; 1; Mar 8, 2027, 5:00 PM; Not started; Not started; In progress",
    ]
    expect tab.count(css(".mark-book tbody a")) == 3

    set_published(lee, a, false)
    change_set(lee, id, it => it.problem_ids = [b, a, c])
    expect becomes_true(15s, () => tab.texts(css(".mark-book thead th"))[8] == "A (Withdrawn)")
    expect shown_rows(tab)[0] == "0; 1; 2; 0; 1; Mar 8, 2027, 5:00 PM; Late; On time; Not started"
    wait(1s)
    tab.click("Late. Replay ann's attempt at B")
    expect tab.title() == "ann: B"
  })
}

test "a laptop shows each name, her totals and her deadline, beside 20 problems"
    with scenarios, test_tabs {
  play(() => {
    (lee, _) = (signed_in("admin"), joined("ann"))
    longest = state.UserName.of("W".repeat(100)) else panic("it fits")
    lee.send(
      Server.people.invite(longest, "{"w".repeat(64)}@{"w".repeat(63)}.example.com", :student)
    )
    ids = List.filled_by(20, number => hidden(lee, "Problem {number}"))
    id = add_set(lee, week(ids))
    extend(lee, id, longest, march("28 22:00"))
    tab = lee.open_tab("/sets/{id}")
    tab.resize(1_280, 800)
    titles = List.filled_by(20, number => Text("Problem {number}"))
    totals: List<Text> = ["On time", "Late", "Out of", "Slips", "Hints"]
    expect tab.texts(css(".mark-book thead th")) == ["Student"] + totals + ["Deadline"] + titles
    expect file_rows(lee, id)[0] == ["Name", "Email"] + titles + ["Deadline (UTC)"] + totals

    frame = tab.bounding_box(css(".mark-book"))
    cells = tab.bounding_boxes(css(".mark-book tbody tr > :nth-child(-n + 7)"))
    expect cells.size == 14 and frame.x + frame.width <= 1_280.0
    for cell in cells {
      expect frame.x <= cell.x and cell.x + cell.width <= frame.x + frame.width
    }

    expect not tab.overflows_horizontally(css(".mark-book tbody tr:last-child > :first-child"))
  })
}

test "someone who is no longer a student has a row only if they started one of its problems"
    with scenarios {
  play(() => {
    lee = signed_in("admin")
    ((ann, ann_id), (bo, bo_id), (cy, cy_id)) = (invited("ann"), invited("bo"), invited("cy"))
    lee.send(Server.people.invite("di", "di@example.com", :student))
    (a, b) = (hidden(lee, "A"), hidden(lee, "B"))
    id = add_set(lee, week([a, b]))
    _ = (Solver(ann, a), Solver(bo, published(lee, "Loose", "2 4")), Solver(cy, b))
    set_published(lee, b, false)
    for gone in [ann_id, bo_id] { lee.send(Server.people.set_disabled(gone, true)) }
    lee.send(Server.people.set_role(cy_id, :lecturer))
    expect lee.send(Server.mark_book.one(id)).rows.map(row => row.name) == ["ann", "cy", "di"]
  })
}

test "a mark book may have no students and no problems" with scenarios, test_tabs {
  play(() => {
    lee = signed_in("admin")
    id = add_set(lee, week([]))
    tab = lee.open_tab("/sets/{id}")
    expect tab.is_visible("No students have joined yet.")
    expect joined("ann").send(Server.mark_book.one(id)) fails e and e.kind is :forbidden
    tab.reload()
    expect shown_rows(tab) == ["0; 0; 0; 0; 0; Mar 8, 2027, 5:00 PM"]
  })
}
