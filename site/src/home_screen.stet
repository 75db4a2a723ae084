// The first screen, which lists the problems.
import ../../src/account
import ../../src/problems { ListedProblem }
import ./layout { Shell, StatusBadge }
import ./lecturer_home { LecturerHome }
import ./maths { Equations }

view HomeScreen() at "/" in Shell {
  live is_lecturer = await Server.account.is_lecturer()
  live listed = await Server.problems.list()

  if @is_lecturer { <LecturerHome/> } else { <StudentHome listed={@listed}/> }
}

view StudentHome(listed: [ListedProblem]) {
  live finished = listed.count(problem => problem.status == :finished)

  <header>
    <hgroup>
      <h1>"Your problems"</h1>
      if not listed.is_empty() { <p>"You've finished {@finished} of {listed.size}."</p> }
    </hgroup>
  </header>
  if listed.is_empty() { <p class="empty">"There are no problems yet."</p> }
  <ul class="problems">
    for problem in listed {
      <li class="card">
        <h2><a href="/work/{problem.id}">{problem.wording.title}</a></h2>
        <Equations rows={problem.wording.rows}/>
        <StatusBadge status={problem.status}/>
      </li>
    }
  </ul>
}
