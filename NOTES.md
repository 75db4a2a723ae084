# Notes

README.md gives the limits that these rules speak of.

## Rules that always hold
Who may do what:
- A server holds one class. Its lecturers share its problems and sets, and see every attempt. Only they can change a problem, a set or an extension, see a mark book or send reminders. They can't start a problem or act in anyone's attempt. An admin is a lecturer who can also give out roles.
- A visitor can only join, sign in or reset a password.
- A student sees the published problems that are in no set or in an open one, and any that she has started. Until a set opens, she can't tell it or its problems from ones that don't exist.
- A student works only on her own attempts. She can't learn of another's attempt, marks or extension, except that a lecturer's change to a problem or a set may show her that nobody had started it.

The mathematics:
- Every valid move is accepted, whether or not it's hinted or useful: swapping two different rows, scaling a row by anything but 0, or adding any multiple of one row to another. The only exceptions are the limits on digits and on a record.
- Arithmetic is exact, so 2/4, 1/2 and 0.5 are the same number, and 0.333 isn't 1/3.
- A table is accepted only if every cell is right. Otherwise every wrong cell is pointed to, and no right one is.
- A hinted move is never refused, and following the hints from any accepted step reaches the fully simplified table. That's the reduced row echelon form of the whole table, with its last column, so a system with no solution ends with a row that says 0 = 1, with zeros above that 1.
- No move changes a system's solutions, and the answer that's shown is the system's own.
- A number of up to 20 digits is never drawn so that it reads as another, or parted from its sign.

The record:
- Once someone has started a problem, nobody can change its title, its instructions or its numbers, delete it, or put it in a set or take it out. It can be hidden, and those who have started it keep it as it was.
- Every accepted move, slip, hint and undo is recorded, in order, apart from repeats and the slips that a full record leaves out. Nothing is recorded that didn't happen, and the record is never changed or removed. Her table, her counts and the replay are what it adds up to.
- A full record takes only hints and their moves, so every attempt can still be finished and replayed. Her slips are still marked, but aren't recorded or counted.
- An undo goes back to the table that she was on when she made her last step that still stands.
- An attempt is finished exactly when its table is fully simplified, and then nothing more is added to it.

Sets:
- A problem is in one set at most. There it's Not started, In progress, On time or Late. It's On time if she finished at or before her deadline as it now stands, which is the later of the due time and her extension. The server's clock is read to the second, so all of 17:00:00 is On time for 17:00.
- The mark book, its file and the student's own list give the same marks, which are what her record and her deadline add up to.
- Work that has been On time never becomes Late, whatever a lecturer does. Neither the due time nor anyone's deadline can be moved earlier to a time that has passed.
- Once one of its problems is started, even a withdrawn one, a set's opening time is fixed and it can't be deleted.
- No name or title can run as a formula in the mark book's file.

Reminders:
- A reminder has her own deadline, and just the problems that the mark book shows she has left. Sending it changes no mark, deadline or record.
- No reminder starts on its way unless its set exists and is open. A lecturer who tries before the opening is told why.
- Each reminder of a set's latest sending has gone, has been dropped by the rule below, or is named in the set's mark book.

## Other rules
Problems:
- A problem that's already fully simplified is refused. A new or copied problem is hidden until it's published. The examples can be added only while there are no problems.
- A problem's class list has every student whose account isn't disabled, including those who are only invited, and anyone else who has made an attempt at it.

Working:
- A student has one attempt at each problem. If the problem has changed between her reading it and pressing Start, she's asked to read it again.
- She types the rows that her move changes. The page copies the others, and the server checks them all.
- A number is a whole number, a fraction or a decimal with a point. A mixed number such as 1 1/2 is refused.
- An invalid move, an unreadable number or work from an out-of-date screen is refused with the reason, and isn't a slip.
- A slip gives her the sum to work out again, but not its answer. The same hint or the same slip counts once at each step, and she comes back to the last slip that was counted.
- She can undo her steps one at a time until she finishes, and undone moves still count in her total.
- A table that doesn't fit scrolls sideways by itself, with a shadow at each edge that hides more, and says so below it. The page doesn't scroll sideways.

Sets:
- A set has a title of up to 80 characters, an opening time, a later due time, and its problems in a chosen order, of which there may be none. A new one can't be due in the past. Each refusal says why and changes nothing.
- Times are typed and shown to the minute, in the browser's time zone. If the server's clock is set back to before a set's opening, the set is hidden again, and a problem that she had started is listed by itself.
- Enter in a set's "Add a problem" box never saves the set. It adds the highlighted problem, and if there's none, the form stays as it was typed.
- Putting a problem in a set publishes it. One that's taken out, or whose set is deleted, becomes hidden. A deleted problem leaves its set, and a copy is in no set.
- Hiding a problem in a set withdraws it until it's published again, even if the set is edited. It's labeled Withdrawn and is left out of the set's counts and totals, slips and hints too, but it uses up one of the 20 places. Those who had started it keep their marks for it.
- After her deadline a student can still start, work and take hints. A problem that's added after the due time counts, even a corrected copy, so whoever finishes it is Late unless her deadline is moved too.
- A student's list shows the open sets first, each with her deadline, its problems in order with her marks, and how many she has finished. Those with work left lead, and each group goes by earliest deadline. Her worksheet shows the deadline too.
- An extension is for one student in a set's mark book. It has to be after the due time when it's given, and may have passed already. It stays if the due time overtakes it, and goes when its set is deleted.
- A mark book has a row for everyone on the class list of any of its problems, and for every current student. Each cell has her mark and leads to her replay. Straight after her name come her totals (on time, late, out of how many, slips and hints) and her deadline, which all show without scrolling in a window 1,280 pixels wide.
- Its CSV file has a heading row and then every student, by name, with her email address, her marks, her deadline in UTC and her totals, in that order. Names and titles are trimmed, and a ' goes before one that a spreadsheet would run or take for a number.

Reminders:
- Send reminders asks the lecturer to confirm how many students will be reminded. It then mails each student who hasn't finished every problem that isn't withdrawn, whether or not her deadline has passed. That includes one who is only invited, but no disabled account and nobody who has become a lecturer. The screen says how many that was, or "Nobody has work left." A site that can't send mail says so.
- Reminders can be sent again at any time, but a double click or a retried request counts once.
- A reminder's subject is "Reminder: " and the set's title. It has her deadline in UTC, the titles that she has left in the set's order, and a link to the coach, all as they stood when the lecturer confirmed. If she's only invited when it goes, it adds that she chooses a password by the link in her invitation, and should ask her lecturer to invite her again if that's lost or over a week old.
- While the relay is down, a reminder waits and is tried for three days, even across a restart. It's dropped if at its next try she's no longer a student, as when her account has been disabled or her invitation deleted, or if its set has been deleted or its opening moved to the future. It's given up if the relay refuses it or stays down.
- A mark book lists, by name and address, those whose reminder from its latest sending is waiting, even one that its next try will drop, and those whose reminder was given up. They stay until the next sending, unless her invitation is deleted. A reminder from before sendings were recorded is named from its next try, so one that had already been given up never is.

People:
- People says "invited" of someone who has no password yet, and "invitation expired" once a week has passed since she was last invited. An invitation from before their dates were kept is never said to have expired.
