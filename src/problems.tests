import calls { Edit }
import tasks
import test_tabs { open_tab }
import server/scenarios { TestClient }
import ./authoring
import ./helpers/accounts { join_by_form, joined, signed_in }
import ./helpers/lecturer { as_seen, published, wording }
import ./helpers/student { starting }
import ./main { play }

fn statuses(student: TestClient) -> List<Status> {
  student.send(Server.problems.list()).map(it => it.status)
}

test "a started problem is locked, but it can be hidden and copied" with scenarios {
  play(() => {
    (lee, ann, bo) = (signed_in("admin"), joined("ann"), joined("bo"))
    id = published(lee, "Warm-up", "2 4")
    bos_start = starting(bo, id)
    ann.send(starting(ann, id))
    change = Edit.of(wording("Warm-up", "2 4"), wording("Warm-up", "2 6"))
    expect lee.send(Server.authoring.update(id, change)) fails e
      and e.message.contains("has started")
    expect lee.send(Server.authoring.delete(as_seen(lee, id))) fails e
      and e.message.contains("has started")

    lee.send(Server.authoring.set_published(as_seen(lee, id), false))
    expect statuses(ann) == [Status.working] and statuses(bo).is_empty()
    expect bo.send(bos_start) fails e and e.message == "That problem isn't available."

    copy_id = lee.send(Server.authoring.duplicate(id))
    _ = lee.send(Server.authoring.update(copy_id, change))
    expect not as_seen(lee, copy_id).value.is_published
    expect as_seen(lee, id).value.wording == wording("Warm-up", "2 4")
  })
}

test "when an edit and a start race, just one of them happens" with scenarios {
  play(() => {
    (lee, ann) = (signed_in("admin"), joined("ann"))
    id = published(lee, "Warm-up", "2 4")
    start = starting(ann, id)
    update =
      Server.authoring.update(id, Edit.of(wording("Warm-up", "2 4"), wording("Warm-up", "2 6")))
    replies = simulate(only: [], () => {
      tasks.map_index(2, i => if i == 0 { ann.post_call(start) } else { lee.post_call(update) })
    })

    expect replies.count(reply => reply.status() == 200) == 1
    problem = as_seen(lee, id).value
    expect problem.is_started == (problem.wording == wording("Warm-up", "2 4"))
  })
}

test "a student can start twice, and a lecturer can't start at all" with scenarios {
  play(() => {
    (lee, ann) = (signed_in("admin"), joined("ann"))
    id = published(lee, "Warm-up", "2 4")
    start = starting(ann, id)
    expect lee.send(start) fails e and e.message == "Only students can work on a problem."
    expect statuses(ann) == [Status.not_started]
    ann.send(start)
    ann.send(start)
    expect statuses(ann) == [Status.working]
  })
}

test "an editor that was open when someone started can't save" with scenarios, test_tabs {
  play(() => {
    (lee, ann) = (signed_in("admin"), joined("ann"))
    id = published(lee, "Warm-up", "2 4")
    tab = lee.open_tab("/problems/{id}/edit")
    tab.type("row 1, right side", "6")
    ann.send(starting(ann, id))
    tab.click("Save")
    expect tab.screen().contains("so it can't be changed or deleted")
    tab.click("Cancel")
    expect tab.is_visible("Published, and locked because someone has started it.")
    expect not tab.is_visible("Edit") and not tab.is_visible("Delete")
    tab.click("Make a copy")
    expect tab.value("row 1, right side") == "4" and tab.address() != "/problems/{id}/edit"
  })
}

test "a newcomer is told that there are no problems yet" with scenarios, test_tabs {
  play(() => {
    tab = open_tab("/")
    join_by_form(tab, "ann")
    expect tab.is_visible("There are no problems yet.")
    open_tab("/").click("Sign out")
    expect tab.is_visible("Sign in") and not tab.is_visible("There are no problems yet.")
  })
}
