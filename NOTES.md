# Notes

## Open questions
- **Should a mark book name reminders that were given up before sendings were recorded?** Here it doesn't, since nothing that was saved says whether a later sending reached those students. One that was still waiting then is named from its next try.

## Rules that always hold
Who may do what:
- A server holds one class. All of its lecturers share its problems and sets, and see every attempt.
- A visitor can only join, sign in or reset a password. Anyone with an email address can join as a student, unless share/joining.stet turns that off.
- A student sees the published problems that are in no set or in an open one, and any that she has started. She works on her own attempts, and nothing else.
- A lecturer writes, publishes, hides and deletes problems, sees who has finished, and replays any attempt. Only a lecturer can change a set, give an extension, see a mark book or send reminders. A lecturer can't start a problem or act in anyone's attempt.
- An admin is a lecturer who can also give out roles.

The mathematics:
- Every valid move is accepted: swapping two rows, scaling a row by anything but 0, or adding any multiple of one row to another. It needn't be the hinted move, or a useful one. The only limits are those on digits and on the record, below.
- A move is refused if it would leave a number of over 300 digits in the table, even a swap, unless it gives the hint's table. A hinted move is never refused.
- Fully simplified is the reduced row echelon form of the whole table, with its last column. So a system with no solution ends with a row that says 0 = 1, with zeros above that 1.
- Arithmetic is exact. 2/4, 1/2 and 0.5 are the same number, and 0.333 isn't 1/3.
- A number of up to 20 digits is never drawn so that it reads as another. It stays in one piece with its sign, on screens from 320 pixels up.
- A table is accepted only if every cell is right. Otherwise every wrong cell is pointed to, and no right one is.
- Following the hints from any accepted step reaches the fully simplified table.
- No move changes a system's solutions, and the answer that's shown is the system's own.
- An attempt is finished exactly when its table is fully simplified, and then nothing more is added to it.

The record:
- No student can see another's attempt, or tell whether there is one, except that a lecturer's change to a problem or a set may show her that nobody had started it.
- Once someone has started a problem, nobody can change its title, its instructions or its numbers, or delete it. Hiding it isn't a change, and those who have started it keep it as it was.
- Every accepted move, slip, hint and undo is recorded, in order, apart from slips once the record is full. The record is never changed or removed.
- A record is full at 1,000 events, or once its replay has nearly 5 million digits. It then takes only hints and their moves, so every attempt can still be finished and replayed. Her slips are still marked, but aren't recorded or counted.
- Nothing is recorded that didn't happen. Her table, her counts and the replay are what the record adds up to.
- An undo goes back to the table that she was on when she made her last step that still stands.

Sets:
- Work that has been On time never becomes Late, whatever a lecturer does.
- Until a set opens, students can't tell it or its problems from ones that don't exist. No student can learn of another's extension or marks.
- The mark book, its file and the student's own list give the same marks, and they're what her record and her deadline add up to.
- A problem in a set is Not started, In progress, On time or Late. It's On time if she finished at or before her deadline as it now stands, by the server's clock. That's read to the second, so all of 17:00:00 is On time for 17:00. Her deadline is the later of the due time and her extension.
- Neither the due time nor anyone's deadline can be moved earlier to a time that has passed.
- A problem is in one set at most. One that someone has started can't be put in a set or taken out of one.
- Once one of its problems is started, even a withdrawn one, a set's opening time is fixed and it can't be deleted.
- No name or title can run as a formula in the mark book's file.
- Sending reminders changes no mark, deadline or record.
- Reminders can't be sent before a set opens, and the lecturer is told why.
- No reminder starts on its way once its set is deleted.
- Each reminder of a set's latest sending has gone, has been dropped by the rules, or is named in its mark book, which only lecturers see.
- A reminder has her own deadline, and just the problems that the mark book shows she has left.

## Other rules
- A problem has 1 to 5 equations in 1 to 5 unknowns, with numerators and denominators of up to 6 digits. One that's already fully simplified is refused.
- A new or copied problem is hidden until it's published. The examples can be added only while there are no problems.
- A student starts a problem by pressing Start. If it has changed since she read it, she's asked to read it again.
- She types the rows that her move changes. The page copies the others, and the server checks them all.
- A number is a whole number, a fraction or a decimal with a point. A mixed number such as 1 1/2 is refused.
- A table that doesn't fit scrolls sideways by itself, with a shadow at each edge that hides more, and says so below it. The page doesn't scroll sideways.
- A slip gives her the sum to work out again, but not its answer. The lecturer's replay shows both numbers.
- A move that changes nothing, such as scaling by 1, is valid. Swapping a row with itself, or adding it to itself, isn't.
- An invalid move or an unreadable number is explained, and isn't recorded as a slip.
- The same hint or the same slip counts once at each step. She comes back to the last slip that was counted.
- She has one attempt at each problem. She can undo her steps one at a time until she finishes, and undone moves still count in her total.
- Work that's sent from an out-of-date screen is refused, and isn't marked wrong.
- A problem's class list has every student whose account isn't disabled, including those who are only invited, and anyone else who has made an attempt at it.
- People says "invited" of someone who has no password yet, and "invitation expired" once a week has passed since she was last invited. An invitation from before their dates were kept goes on saying "invited".
- A set has a title of up to 80 characters, an opening time, a later due time, and 0 to 20 problems in a chosen order. A new one can't be due in the past. Each refusal says why and changes nothing.
- Enter in a set's "Add a problem" box never saves the set. It adds the highlighted problem, and if there's none, the form stays as it was typed.
- A withdrawn problem uses up one of its set's 20 places.
- A problem that's added after the due time counts, even a corrected copy. Whoever finishes it is Late unless her deadline is moved too.
- Times are typed and shown to the minute, in the browser's time zone. A set opens by itself.
- Putting a problem in a set publishes it. One that's taken out, or whose set is deleted, becomes hidden. A deleted problem leaves its set, and a copy is in no set.
- Hiding a problem in a set withdraws it until it's published again, even if the set is edited. It's labeled Withdrawn, and is left out of the set's counts and totals, slips and hints too. Those who had started it keep it and their marks for it, and other students don't see it.
- A student's list shows the open sets first, each with her deadline, its problems in order with her marks, and how many she has finished. Those with work left lead, and each group goes by earliest deadline. Her worksheet shows the deadline too. After it she can still start, work and take hints.
- An extension is for one student in a set's mark book. It has to be after the due time when it's given, and may have passed already. It stays if the due time overtakes it, and goes when its set is deleted.
- A mark book has a row for everyone on the class list of any of its problems, and for every current student. Each cell has her mark and leads to her replay. Straight after her name come her totals (on time, late, out of how many, slips and hints) and her deadline, which all show without scrolling in a window 1,280 pixels wide.
- Its CSV file has a heading row and then every student, by name, with her email address, her marks, her deadline in UTC and her totals, in that order. Names and titles are trimmed, and a ' goes before one that a spreadsheet would run or take for a number.
- A student has work left in a set if it has a problem that isn't withdrawn and that she hasn't finished, whether or not her deadline has passed.
- Send reminders, on the mark book, asks the lecturer to confirm how many students will be reminded. It then mails each student who has work left, even one who is only invited, but no disabled account and nobody who has become a lecturer. The screen says how many that was, or "Nobody has work left." A site that can't send mail says so.
- A reminder's subject is "Reminder: " and the set's title. It has her deadline in UTC, the titles of the problems that she has left, in the set's order, and a link to the coach, all as they stood when the lecturer confirmed.
- If she's only invited when it goes, it adds that she chooses a password by the link in her invitation, and should ask her lecturer to invite her again if that's lost or over a week old.
- Reminders can be sent again at any time, but a double click or a retried request counts once. If the relay is down they're tried for three days, even across a restart.
- A reminder that's waiting for the relay goes as it was confirmed. It's dropped if at its next try she's no longer a student, as when her account has been disabled or her invitation deleted, or if its set has been deleted or its opening moved to the future.
- A mark book lists, by name and address, those whose reminder from its latest sending is still waiting, and those whose reminder was given up because the relay refused it or stayed down. They stay until the next sending, unless her invitation is deleted. One that's to be dropped is listed as waiting until its next try.
- If the server's clock is set back to before a set's opening, the set is hidden again, and a problem that she had started is listed by itself.
