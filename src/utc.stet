// How a time is written in a mail or a file, where the reader's time zone isn't known.

// As in 2027-03-08 17:00, which a spreadsheet reads as a time.
pub fn to_the_minute(time: Moment) -> Text { "{time}".cut_last(':').0.replace("T", " ") }
