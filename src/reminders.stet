// How a lecturer reminds the students who have work left in a set.
part proofs/reminders

import extra/text_order
import server/backend { After, Now, Staff, Tx }
import server/jobs { Queue }
import server/members { Member }
import ./access
import ./account
import ./mail_settings
import ./mark_book { Book, Column, Row }
import ./reminder_mail { Outbox, Reminder }
import ./roles { Role }
import ./state { database, Delivery, Fate, State }

// How many students would be reminded now. It's refused whenever sending would be.
export query count(lecturer: Staff, now: Now, set_id: Text) -> Int {
  mail_settings.check_can_send()
  book_to_remind(database.state(), lecturer, access.everyone(lecturer), set_id, now).rows.size
}

// Returns how many students were reminded. As for an invitation, checking the mail settings needs a
// port, so Mailing's `save` is the transaction.
export mutation send(_: Staff, set_id: Text) -> After<Mailing, Int> {
  mail_settings.check_can_send()
  After(Mailing { set_id })
}

data Mailing { set_id: Text }

Mailing is backend.Change {
  fn save(self, lecturer: Staff, edit db: State, edit tx: Tx) -> Int {
    // No mark, deadline or record changes, and nor does anything else but the deliveries.
    claim identical(db, State { ..old db, deliveries: db.deliveries })

    // Those who are reminded are now waiting, and nobody is left over from an earlier sending.
    spec students = current_students((old tx).members.list().items)
    claim if succeeds {
      are_waiting(db, @set_id, students.filter(id => has_work_left(id, old db, @set_id)))
    }

    sending_id = tx.new_id()
    reminders = reminders_for(db, lecturer, tx.members.list().items, @set_id, tx.now, sending_id)
    student_ids = reminders.map(it => it.student_id)
    record_sending(edit db, @set_id, sending_id, student_ids)
    for reminder in take reminders { Outbox {}.add(edit tx, @set_id, reminder) }

    student_ids.size
  }
}

fn record_sending(edit db: State, set_id: Str, sending_id: Str, student_ids: [Text]) {
  claim identical(db, State { ..old db, deliveries: db.deliveries })
  claim are_waiting(db, set_id, student_ids)

  _ = db.deliveries.remove_range(:under(set_id))
  for done, id in student_ids {
    invariant are_waiting(db, set_id, student_ids[..done])

    db.deliveries.put((set_id, id), Delivery { sending_id, fate: :waiting })
  }
}

// Whether the set's latest sending is to just these students, and is waiting for each.
spec fn are_waiting(db: State, set_id: Str, student_ids: [Text]) -> Bool {
  every id: Text {
    db.deliveries.row((set_id, id))?.fate
      == if student_ids.has(id) { some(Fate.waiting) } else { none }
  }
}

// A student whose reminder is still waiting, or else was given up.
pub data Unsent { key id: Text, name: Text, email: Text, is_given_up: Bool }

// For the set's latest sending, by name. She needn't still have a row in its mark book.
export query unsent(lecturer: Staff, set_id: Text) -> List<Unsent> {
  found = unsent_among(database.state(), access.everyone(lecturer), set_id)
  found.sorted_by(it => text_order.sort_key(it.name))
}

fn unsent_among(db: State, everyone: [Member], set_id: Str) -> List<Unsent> {
  claim every member in everyone {
    if db.deliveries.row((set_id, member.id))?.fate is some(:waiting | :given_up) {
      result.any(it => it.id == member.id)
    }
  }

  claim every it in result {
    db.deliveries.row((set_id, it.id))?.fate
      == if it.is_given_up { Fate.given_up } else { Fate.waiting }
  }

  everyone.filter_map(member => {
    fate = (try db.deliveries.get((set_id, member.id))).fate
    if fate is :sent | :dropped { return none }
    name = account.name_of(db, member.id)
    Unsent { id: member.id, name, email: member.name, is_given_up: fate is :given_up }
  })
}

// They're read off the mark book, so that the two can't disagree.
fn reminders_for(
  db: State,
  lecturer: Staff,
  everyone: [Member],
  set_id: Str,
  now: Moment,
  sending_id: Str,
) -> List<Reminder> {
  claim succeeds == (db.sets.row(set_id) is some(set) and set.opens <= now)
  claim if succeeds {
    every reminder in result {
      is_right(reminder, db, set_id) and reminder.sending_id == sending_id
    }
  }

  claim if succeeds {
    result.map(it => it.student_id)
      == current_students(everyone).filter(id => has_work_left(id, db, set_id))
  }

  book = book_to_remind(db, lecturer, everyone, set_id, now)
  reminders = book.rows.map(row => Reminder {
    student_id: row.id,
    set_id,
    set_title: book.title,
    deadline: row.deadline,
    titles_left: titles_left(book, row),
    sending_id,
  })

  prove reminders.map(it => it.student_id) == book.rows.map(row => row.id)
  reminders
}

// The set's mark book, with rows for just the current students who have work left.
fn book_to_remind(
  db: State,
  lecturer: Staff,
  everyone: [Member],
  set_id: Str,
  now: Moment,
) -> Book {
  claim if succeeds {
    db.sets.row(set_id)?.title == result.title and every row in result.rows {
      db.saved_deadline(set_id, row.id) == row.deadline
        and row.marks.size == result.columns.size
        and shown_as_left(result.columns, row, row.marks.size)
          == left_among(db.problems_in(set_id), db, row.id)
    }
  }

  claim if succeeds {
    result.rows.map(row => row.id)
      == current_students(everyone).filter(id => has_work_left(id, db, set_id))
  }

  access.check_may_remind(db, lecturer, set_id, now)
  book = mark_book.book_of(db, lecturer, everyone.filter(access.is_enrolled), set_id)
  prove book.rows.map(row => row.id) == current_students(everyone)
  prove every row in book.rows {
    shown_as_left(book.columns, row, book.columns.size)
      == left_among(db.problems_in(set_id), db, row.id)
  } by {
    book_shows_what_is_left(book, row, db, set_id, book.columns.size)
  }

  rows = book.rows.filter(row => not titles_left(book, row).is_empty())
  Book { ..book, rows }
}

fn titles_left(book: Book, row: Row) -> List<Text> {
  proved require row.marks.size == book.columns.size
  claim result == shown_as_left(book.columns, row, book.columns.size)

  var titles = List<Text>()
  for at, column in book.columns {
    if not column.is_withdrawn and row.marks[at] is :not_started | :working {
      titles.push(column.title)
    }
  }

  titles
}

// Their ids. Those who are only invited count.
spec fn current_students(everyone: [Member]) -> [Text] {
  everyone.filter(it => it.role < Role.lecturer.rank() and not it.disabled).map(it => it.id)
}

spec fn has_work_left(student_id: Str, db: State, set_id: Str) -> Bool {
  not left_among(db.problems_in(set_id), db, student_id).is_empty()
}

// Whether it has her own deadline, and just what she has left, in the set's order.
spec fn is_right(reminder: Reminder, db: State, set_id: Str) -> Bool {
  reminder.set_id == set_id
    and db.sets.row(set_id)?.title == reminder.set_title
    and db.saved_deadline(set_id, reminder.student_id) == reminder.deadline
    and reminder.titles_left == left_among(db.problems_in(set_id), db, reminder.student_id)
}

// The titles of those that aren't withdrawn, and that she hasn't finished.
spec fn left_among(problem_ids: [Text], db: State, student_id: Str) -> [Text] {
  problem_ids.filter_map(id => {
    problem = try db.problems.row(id)
    is_finished = db.saved_attempt(id, student_id) is some(attempt) and attempt.is_finished()
    if problem.is_published and not is_finished { some(Text(problem.exercise.title)) } else { none }
  })
}
