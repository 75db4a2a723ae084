// The first screen, which lists the problems.
import ../../src/problems
import ./layout { Shell }

view HomeScreen() at "/" in Shell {
  live listed = await Server.problems.list()

  <h1>"Problems"</h1>
  if @listed.is_empty() { <p class="empty">"There are no problems yet."</p> }
  <ul class="list">
    for problem in @listed { <li>{problem.title}</li> }
  </ul>
}
