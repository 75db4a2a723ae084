// What the page and the server both know about a homework set.

pub const max_set_problems = 20

// For a problem's column in the mark book, and in its file.
pub fn column_heading(title: Str, is_withdrawn: Bool) -> Text {
  if is_withdrawn { "{title} (Withdrawn)" } else { title }
}
