// The first screen, which lists the problems.
import ../../src/account
import ../../src/problems
import ./layout { Shell }

view HomeScreen() at "/" in Shell {
  live is_lecturer = await Server.account.is_lecturer()
  live listed = await Server.problems.list()

  <header>
    <h1>"Problems"</h1>
    if @is_lecturer {
      <a class="button primary" href="/new-problem">"New problem"</a>
    }
  </header>
  if @listed.is_empty() { <p class="empty">"There are no problems yet."</p> }
  <ul class="list">
    for problem in @listed {
      <li><a href="/work/{problem.id}">{problem.wording.title}</a></li>
    }
  </ul>
}
