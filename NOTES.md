# Notes

## Open questions
- **Is there one class, or several?** The brief speaks of one lecturer, so a server holds one class. Anyone who joins is a student in it, and all of its lecturers share its problems and see every attempt.
- **Does "fully simplified" include the last column?** Here it does: it's the reduced row echelon form of the whole table. So a system with no solution ends with a row that says 0 = 1, with zeros above that 1.
- **Can "every valid move" have a limit?** A server can't take numbers of any length. So a move of the student's own is refused if it would leave a number of over 300 digits in the table. While hints have left such a number there, that goes for every move but the hint's, even a swap. A hinted move is never refused, so she can always finish.
- **Can an attempt be of any length?** Here it can't, or one student could make hers impossible to replay and then fill the server. Its record is full at 1,000 events, or once its replay has nearly 5 million digits. She can then only take hints and make their moves. Her slips are still marked, but they aren't recorded or counted. The alternative is a replay in pages, with the records on disk.
- **Should anyone be able to join?** Here anyone with an email address can, and they then see the published problems. Starting one locks it for good, and each account can store about 2 MB on each problem. share/joining.stet turns that off.
- **Is hiding a problem a change to it?** Here it isn't. A lecturer who finds a mistake in a started problem can hide it and publish a corrected copy. Those who have started it keep it, as it was.
- **May a student learn that nobody has started?** She does, if she sees a published problem change, since only one that nobody has started can. To hide that, a problem would have to lock as soon as it's published.

## Rules that always hold
Who may do what:
- A visitor can only join, sign in or reset a password.
- A student sees the published problems and any that she has started. She works on her own attempts, and nothing else.
- A lecturer writes, publishes, hides and deletes problems, sees who has finished, and replays any attempt. A lecturer can't start a problem or act in anyone's attempt.
- An admin is a lecturer who can also give out roles.

The mathematics:
- Every valid move is accepted: swapping two rows, scaling a row by anything but 0, or adding any multiple of one row to another. It needn't be the hinted move, or a useful one. The only limits are those on digits and on the record, above.
- Arithmetic is exact. 2/4, 1/2 and 0.5 are the same number, and 0.333 isn't 1/3.
- A table is accepted only if every cell is right. Otherwise every wrong cell is pointed to, and no right one is.
- Following the hints from any accepted step reaches the fully simplified table.
- No move changes a system's solutions, and the answer that's shown is the system's own.
- An attempt is finished exactly when its table is fully simplified, and then nothing more is added to it.

The record:
- No student can see another's attempt, or tell whether there is one, except from a lecturer's edit, as above.
- Once someone has started a problem, nobody can change its title, its instructions or its numbers, or delete it.
- Every accepted move, slip, hint and undo is recorded, in order, apart from slips once the record is full. The record is never changed or removed.
- A full record takes only hints and their moves, so every attempt can still be finished and replayed.
- Nothing is recorded that didn't happen. Her table, her counts and the replay are what the record adds up to.
- An undo goes back to the table that she was on when she made her last step that still stands.

## Other rules
- A problem has 1 to 5 equations in 1 to 5 unknowns, with numerators and denominators of up to 6 digits. One that's already fully simplified is refused.
- A new or copied problem is hidden until it's published. The examples can be added only while there are no problems.
- A student starts a problem by pressing Start. If it has changed since she read it, she's asked to read it again.
- She types the rows that her move changes. The page copies the others, and the server checks them all.
- A number is a whole number, a fraction or a decimal with a point. A mixed number such as 1 1/2 is refused.
- A slip gives her the sum to work out again, but not its answer. The lecturer's replay shows both numbers.
- A move that changes nothing, such as scaling by 1, is valid. Swapping a row with itself, or adding it to itself, isn't.
- An invalid move or an unreadable number is explained, and isn't recorded as a slip.
- The same hint or the same slip counts once at each step. She comes back to the last slip that was counted.
- She has one attempt at each problem. She can undo her steps one at a time until she finishes, and undone moves still count in her total.
- Work that's sent from an out-of-date screen is refused, and isn't marked wrong.
- A problem's class list has every student whose account isn't disabled, including those who are only invited, and anyone else who has made an attempt at it.
