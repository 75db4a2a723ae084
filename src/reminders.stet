// How a lecturer reminds the students who have work left in a set.
import server/backend { After, Now, Staff, Tx }
import server/jobs { Queue }
import server/members { Member }
import ./access
import ./account_mail
import ./mark_book { Book, Row }
import ./reminder_mail { Outbox, Reminder }
import ./state { database, State }

// How many students would be reminded now. It's refused whenever sending would be.
export query count(lecturer: Staff, now: Now, set_id: Text) -> Int {
  account_mail.check_can_send()
  reminders_for(database.state(), lecturer, access.everyone(lecturer), set_id, now).size
}

// Returns how many students were reminded. As for an invitation, checking the mail settings needs a
// port, so Mailing's `save` is the transaction.
export mutation send(_: Staff, set_id: Text) -> After<Mailing, Int> {
  account_mail.check_can_send()
  After(Mailing { set_id })
}

data Mailing { set_id: Text }

Mailing is backend.Change {
  fn save(self, lecturer: Staff, edit db: State, edit tx: Tx) -> Int {
    reminders = reminders_for(db, lecturer, tx.members.list().items, @set_id, tx.now)
    for reminder in reminders { Outbox {}.add(edit tx, @set_id, reminder) }
    reminders.size
  }
}

// They're read off the mark book, so that the two can't disagree.
fn reminders_for(
  db: State,
  lecturer: Staff,
  everyone: [Member],
  set_id: Str,
  now: Moment,
) -> List<Reminder> {
  access.check_may_remind(db, lecturer, set_id, now)
  book = mark_book.book_of(db, lecturer, everyone.filter(access.is_enrolled), set_id)
  reminders = book.rows.map(row => Reminder {
    student_id: row.id,
    set_id,
    set_title: book.title,
    deadline: row.deadline,
    titles_left: titles_left(book, row),
  })

  reminders.filter(reminder => not reminder.titles_left.is_empty())
}

fn titles_left(book: Book, row: Row) -> List<Text> {
  var titles = List<Text>()
  for at, column in book.columns {
    if not column.is_withdrawn and row.marks[at] is :not_started | :working {
      titles.push(column.title)
    }
  }

  titles
}
