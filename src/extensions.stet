// How a lecturer gives one student more time for a set.
import calls { Edit, Seen }
import server/backend { Staff, Tx }
import server/private_rows { Private }
import ./access
import ./mark_book
import ./state { Minute, State }

// Gives her an extension, or changes the one that she has.
export mutation give(
  lecturer: Staff,
  edit db: State,
  edit tx: Tx,
  set_id: Text,
  student_id: Text,
  change: Edit<Minute?>,
) -> Minute? {
  due = access.managed_set(db, lecturer, set_id).due
  is_listed =
    tx.members.get(student_id) is some(member) and mark_book.has_row(db, lecturer, member, set_id)
  if not is_listed {
    fail calls.not_found("That student isn't in this mark book.")
  }

  saved = access.extension_for(db, lecturer, set_id, student_id)
  until = change.over(saved) else fail calls.invalid("Enter the new deadline.")
  if until <= due {
    fail calls.invalid("An extension has to be after the set's due time.")
  }

  if saved is some(previous) and until < previous and until < tx.now {
    fail calls.invalid("A deadline can't be moved earlier to a time that has passed.")
  }

  db.extensions.put((set_id, student_id), Private(student_id, until))
  prove db.saved_extension(set_id, student_id) == until
  until
}

export mutation remove(
  lecturer: Staff,
  edit db: State,
  edit tx: Tx,
  set_id: Text,
  student_id: Text,
  seen: Seen<Minute?>,
) {
  due = access.managed_set(db, lecturer, set_id).due
  saved = access.extension_for(db, lecturer, set_id, student_id)
  seen.check_unchanged(saved)
  if saved is some(previous) and due < previous and due < tx.now {
    fail calls.invalid("Removing it would move a deadline earlier to a time that has passed.")
  }

  db.extensions.remove((set_id, student_id))
}
