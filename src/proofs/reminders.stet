// Why what a row of the mark book shows as left is what she has left.
part of reminders

// The titles of those among the first `count` columns that count, and that have no finished mark.
spec fn shown_as_left(columns: [Column], row: Row, count: Int) -> [Text] {
  if count <= 0 or count > columns.size or count > row.marks.size { return [] }
  (earlier, column) = (shown_as_left(columns, row, count - 1), columns[count - 1])
  if column.is_withdrawn or row.marks[count - 1] is :on_time | :late { return earlier }
  earlier + [column.title]
}

proof fn book_shows_what_is_left(book: Book, row: Row, db: State, set_id: Str, count: Int) {
  require book.shows(row, db, set_id) and 0 <= count <= book.columns.size
  claim shown_as_left(book.columns, row, count)
    == left_among(db.problems_in(set_id)[..count], db, row.id)

  if count > 0 { book_shows_what_is_left(book, row, db, set_id, count - 1) }
}
