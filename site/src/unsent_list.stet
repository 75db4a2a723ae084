// The students whose latest reminder for a set hasn't gone.
import ../../src/reminders { Unsent }

pub view UnsentList(unsent: [Unsent]) {
  live given_up = unsent.filter(it => it.is_given_up)
  live waiting = unsent.filter(it => not it.is_given_up)

  if not @given_up.is_empty() {
    <div class="alert danger unsent">
      <strong>"{@given_up.size.with_noun("reminder was", "reminders were")} given up"</strong>
      <p>"The mail relay refused, or was down for three days. You can send reminders again."</p>
      <Names label="Reminders given up" students={@given_up}/>
    </div>
  }
  if not @waiting.is_empty() {
    <div class="alert warning unsent">
      <strong>"{@waiting.size.with_noun("reminder is", "reminders are")} still waiting"</strong>
      <p>"Each is tried for up to three days, until the mail relay takes it."</p>
      <Names label="Reminders waiting" students={@waiting}/>
    </div>
  }
}

view Names(label: Str, students: [Unsent]) {
  <ul aria-label={label}>
    for student in students { <li>"{student.name} ({student.email})"</li> }
  </ul>
}
