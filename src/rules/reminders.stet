// What the store asks of a change to what's recorded of the reminders.
part of state

fn reminder_rules(before: State, after: State, edit tx: Tx) {
  // This isn't proved. An old job keeps it only because all of a set's rows are from one sending,
  // and a proof has to allow for any rows at all.
  tx.guard_rule(
    "only a lecturer can replace or remove a set's latest sending",
    may_change_deliveries(before, after, tx),
  )
}

// A job has no user. It may say what became of a reminder, but can't make one be forgotten. Only an
// old job may add a row, since no sending added one for it.
fn may_change_deliveries(before: State, after: State, tx: Tx) -> Bool {
  after.deliveries.all_changes(before.deliveries, (_, old_row, new_row) => {
    if is_by_lecturer(tx) { return true }
    tx.user_id == "" and match (old_row, new_row) {
      (some(previous), some(next)) => next.sending_id == previous.sending_id
      (none, some(added)) => added.sending_id == unrecorded_sending
      (_, none) => false
    }
  })
}
