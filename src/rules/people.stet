// What the store asks of a change to people's names and invitations.
part of state

fn people_rules(before: State, after: State, edit tx: Tx) {
  kept_names =
    tx.keeps_rule("only a lecturer can set someone else's name", may_set_names(before, after, tx))
  proved require kept_names

  kept_invitations =
    tx.keeps_rule("only a lecturer can date an invitation", may_date_invitations(before, after, tx))
  proved require kept_invitations
}

fn may_set_names(before: State, after: State, tx: Tx) -> Bool {
  is_by_lecturer(tx)
    or after.names.all_changes(before.names, (member_id, _, _) => member_id == tx.user_id)
}

fn may_date_invitations(before: State, after: State, tx: Tx) -> Bool {
  after.invited_at.all_changes(before.invited_at, (_, _, _) => is_by_lecturer(tx))
}
