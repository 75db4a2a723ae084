import test_tabs { css }
import server/scenarios
import ./helpers/accounts { joined, signed_in }
import ./main { play }
import ./problems
import ./results

test "a lecturer adds the examples once, hidden, and they have these answers"
    with scenarios, test_tabs {
  play(() => {
    (lee, ann) = (signed_in("admin"), joined("ann"))
    expect ann.send(Server.examples.add()) fails e and e.kind is :forbidden
    tab = lee.open_tab("/")
    tab.click("Add five examples")
    expect tab.count(css("tbody tr")) == 5 and not tab.is_visible("Add five examples")
    lee.send(Server.examples.add())
    expect ann.send(Server.problems.list()).is_empty()

    ids = lee.send(Server.results.overview()).map(it => it.id)
    expect ids.map(id => lee.send(Server.results.report(id)).solution.lines.join(", ")) == [
      "x = 1, y = 2",
      "x = 1, y = 2, z = 3",
      "x = 1, y = 3/2",
      "x = 1 + 7z, y = 1 − 3z, z is free",
      "Once simplified, row 3 says 0 = 1",
    ]
  })
}
