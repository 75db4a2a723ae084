// The first screen, which lists the problems.
import ../../src/account
import ../../src/authoring { Wording }
import ../../src/homework { ListedSet }
import ../../src/problems { ListedProblem }
import ./layout { Deadline, Shell, StatusBadge, WithdrawnBadge }
import ./lecturer_home { LecturerHome }
import ./maths { Equations }

view HomeScreen() at "/" in Shell {
  live is_lecturer = await Server.account.is_lecturer()
  live sets = await Server.homework.list()
  live listed = await Server.problems.list()

  if @is_lecturer { <LecturerHome/> } else { <StudentHome sets={@sets} listed={@listed}/> }
}

view StudentHome(sets: [ListedSet], listed: [ListedProblem]) {
  live finished = listed.count(problem => problem.status == :finished)
  live summary = "You've finished {@finished} of {listed.size}."

  <header>
    <hgroup>
      <h1>"Your problems"</h1>
      if sets.is_empty() and not listed.is_empty() { <p>{@summary}</p> }
    </hgroup>
  </header>
  for set in sets { <SetSection set={set}/> }
  if sets.is_empty() {
    if listed.is_empty() { <p class="empty">"There are no problems yet."</p> }
    <LooseProblems listed={listed}/>
  } else if not listed.is_empty() {
    <section class="stack">
      <hgroup><h2>"Other problems"</h2><p>{@summary}</p></hgroup>
      <LooseProblems listed={listed}/>
    </section>
  }
}

view SetSection(set: ListedSet) {
  <section class="stack set">
    <div class="row">
      <hgroup><h2>{set.title}</h2><p><Deadline at={set.deadline}/></p></hgroup>
      <strong class="end">"{set.finished} of {set.out_of} finished"</strong>
    </div>
    <ul class="problems">
      for problem in set.problems {
        <ProblemCard id={problem.id} wording={problem.wording}>
          <StatusBadge status={problem.score.mark}/>
          if problem.score.is_withdrawn { <WithdrawnBadge/> }
        </ProblemCard>
      }
    </ul>
  </section>
}

view LooseProblems(listed: [ListedProblem]) {
  <ul class="problems">
    for problem in listed {
      <ProblemCard id={problem.id} wording={problem.wording}>
        <StatusBadge status={problem.status}/>
      </ProblemCard>
    }
  </ul>
}

// Its children are its badges.
view ProblemCard(id: Str, wording: Wording, children: view()) {
  <li class="card">
    <h2><a href="/work/{id}">{wording.title}</a></h2>
    <Equations rows={wording.rows}/>
    <div class="row">children()</div>
  </li>
}
