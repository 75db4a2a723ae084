# Row Reduction Coach

A homework coach for systems of linear equations. A student names a row operation and types the table that it gives. The coach accepts any valid route, marks each cell that has a slip, and offers a next move from wherever she stands. A lecturer writes the problems, sees who has finished, and replays each attempt. Problems can be put in homework sets, which open by themselves and have deadlines, extensions and a mark book, from which a lecturer can email reminders to those who have work left, and see whose haven't gone. NOTES.md has the rules.

    ADMIN_EMAIL=you@example.com ADMIN_PASSWORD=a-long-password stet run --watch

Open http://127.0.0.1:8081 and sign in as that admin, who is the first lecturer. Write a problem or add the examples, and publish one, or put some in a set on the Sets screen. Then create a student's account in a private window, with the code that `stet run` prints in place of mail. This needs Node 22.15 or later.

Admins make others lecturers on the People screen, and can demote or disable each other. Lecturers can invite and disable students. To let in only those who are invited, change share/joining.stet.

## Limits
- A run of up to 20 digits stays in one piece on screens from 320 pixels up. A longer one may wrap, and so may one in a title or in instructions. A multiplier that's too long for its box is cut short there, and is written out beside the tables.
- A student with a script can take about half of the server's memory by repeating one huge slip. Her classmates can still work, but disabling her and restarting doesn't give it back.

## What's proved, and what's tested
`stet prove --thorough` proves the four groups of rules below for every input, except where a part is said to be only tested. The proofs share these limits:
- They're about the server. What each screen draws and sends is only tested.
- They trust Stet's own libraries, such as the store, big integers and sign-in, and say nothing of a call that panics.
- A student's *record* is the list of her moves, slips, hints and undos on one problem. It's *full* at 1,000 of those, or sooner if its numbers are huge. That limit, and that a full record still fits in memory, are only tested.
- The order of sets, and of a set's problems, is only tested. That goes for her list, the mark book and a reminder.

The mathematics:
- **Arithmetic is exact.** Each cell of a move's result is the number that the textbook's definition gives, in lowest terms.
- **Every valid move is checked, whether or not it's the hinted one,** if her numbers can be read and her table is the right size. The exception is a move that would leave a number of over 300 digits and doesn't give the hint's table.
- **Her table is accepted exactly when every cell is right,** until her record is full. Otherwise just the wrong cells are marked. When she comes back, the last slip that was recorded at that step is marked in the same way.
- **Hints always get there.** Every table that isn't fully simplified has a hint, which is a valid move, and following the hints ends at a fully simplified table.
- **A hinted move is never refused,** if she sends it as it was shown, with a table of numbers of the right size. That's proved for a multiplier of under 10,000 digits. That hints never need a longer one is only tested.
- **No valid move changes a system's solutions,** among the fractions.
- **The answer is the system's own.** It says rightly whether there's no solution, one or infinitely many, and its formulas give exactly the solutions. Putting those into words is only tested.
- **A number that's typed as the coach writes it is read as that number,** if it has under 10,000 digits. Reading other spellings, such as 0.25 or 2/4, is only tested.

The record:
- **A student's own screens and actions tell her nothing of another's attempt, marks or extension,** not even that there is one. That covers her lists, her worksheet, starting, submitting, hints and undos. It leaves out how long a reply takes, and what she might guess from a lecturer's edit, which shows that nobody had started. That she's kept out of the lecturers' screens is only tested.
- **A student isn't kept from her work.** She can start any published problem, unless its set hasn't opened or it has changed since she read it. She can open any that she has started, even once it's hidden. Until she finishes, an up-to-date screen can ask for a hint, and can submit and undo steps unless her record is full. That her list leaves no problem out is only tested.
- **Nobody can change or delete a started problem, change or remove another's attempt, or rewrite a record.** A student can't change a problem, and a lecturer can't make an attempt.
- **Only what truly happened is recorded.** An attempt begins at a published problem's table, not before its set opens, and nothing is added once it's finished. A recorded move is right, a slip is a valid move with a wrong cell, and a hint is the one for her table. An undo goes back to the table before her last step that still stands.
- **Every accepted move, slip, hint and undo is recorded,** apart from the same slip or hint again at that step, and slips once the record is full.
- **A full record takes only hints and their moves,** and never refuses those. Her slips are still marked.
- **The replay and the counts agree with the record.** The replay shows each event in order, with the table that she was looking at. Her worksheet has the table that her record leads to. Her counts, and whether she has finished, agree with it there and in her line of the class list. Putting those lines together is only tested.

Homework sets:
- **Work that's On time never becomes Late, whatever a lecturer does.** The proof leaves out work that's dated in the future because the server's clock was set back. For that, the rule is checked on every save.
- **Nobody can move a due time or a deadline earlier to a time that has passed,** and a student can't change a set or an extension.
- **A started problem can't be put in a set or taken out, and a started set can't be deleted or have its opening moved.** A problem that's taken out of its set is hidden, unless it goes into another. That a lecturer's other changes are accepted, and saved as they were typed, is only tested.
- **Until a set opens, it and its problems aren't in a student's lists.** If she tries to open or work on one of them, she gets the answer for a problem that doesn't exist, unless she had started it before the clock was set back. That nothing else gives the set away is only tested.
- **Each mark in her list and in the mark book follows from her record and her deadline,** and the totals leave out withdrawn problems. Her deadline there and on her worksheet is the later of the due time and her own extension.
- **The mark book has a column for each of the set's problems, and a row of its file has the same marks in the same order.** Who has a row, the name and address on it, and the rest of the file are only tested.

Reminders:
- **Sending them changes no mark, deadline or record,** and no problem or set.
- **A reminder is written for each student who has work left and isn't disabled, and for nobody else.** None is written before the set opens.
- **It has her own deadline, and just the problems that the mark book shows she has left.**
- **No try at sending one begins unless its set exists and is open, and she's still a student.** Looking up her account and the set, and asking again just before the mail's last line, are only tested.
- **Sending records just those students as waiting, and the mark book lists just those who are recorded as waiting or given up,** as long as they have an account. A try counts as sent only if the relay took the mail, and an earlier sending's reminder can't change what's recorded of a later one. That each try's result is then saved, and when a reminder is dropped or given up, are only tested.

That a reminder then reaches her isn't proved. Fetching the list of accounts, the count that the lecturer is shown, and queuing, wording, addressing and delivering each mail are only tested. A mail that the relay refuses may be given up at once. One that it takes and later bounces counts as gone. If the server dies just as the relay takes one, it may arrive twice.

These are checked, and not proved:
- On every save, that only a lecturer replaces a set's latest sending, and that a problem's set exists and has at most 20 problems. The proved rules about what may be saved are checked again then too.
- When a new build starts, that each saved attempt agrees with its record, and that each fraction is in lowest terms. Old steps aren't judged again.
- By the compiler, that a saved attempt or extension can be opened only through its owner, a lecturer, or the store's own checks.

The rest is only tested, by `stet test --thorough --scripts`, which also needs Python 3 and Chromium:
- That a student can't do what's only for lecturers, such as sending reminders, and that the routes for accounts, or any that's added later, tell her nothing of another's work.
- That every way of simplifying a table ends at the same one, and that each screen gets the answer for the right table.
- The steps that are listed as her working, who is on a class list, the totals for each problem, the limits on a new problem, and the coach's wording.
- The limits on a new set, time zones, and that no name or title in the file starts like a formula. The file was read back by two CSV parsers, but not opened in a spreadsheet.
- That a double click or a retried request sends reminders once, that they outlast an outage of the relay and a restart, and that a waiting one is dropped if she has left or the set is no longer open. The tests use a simulated relay.
- What People and a reminder say to or of someone who is only invited, and that Enter in "Add a problem" never saves.
- That numbers are drawn in one piece. test/digits.py measures them in Chromium, at four widths and in two fonts. No other browser or real phone was tried.
- Stale screens, races, lost replies, crashes and restarts. src/replay.tests and set_model.tests compare the server with plain models, sets_story.tests plays a week's homework, and reminders_story.tests its reminders. reminders_unsent.tests accounts for each reminder through outages and refusals. test/largest.py takes the largest problem through the built server, compares it with Python's fractions, replays attempts that are full, downloads a full set's mark book, and reminds its class.

## Finding your way
- src/algebra/ is the mathematics. Start with hints.stet. systems.stet says what a solution is.
- src/attempt.stet judges a step, and src/coaching.stet puts that into words.
- src/state.stet has what's saved and its rules, and src/access.stet says who may do what. After changing a saved type, run `stet accept`.
- src/record.stet says what may be added to a record, src/capacity.stet how much it may hold, and src/validity.stet what it means to agree with one. src/privacy.stet is the proof that students stay apart. Lemmas are in the proofs/ folders under src/.
- src/marks.stet marks a student's work on a set, and src/rules/sets.stet says how a set may change.
- The page calls src/homework.stet, problems.stet and working.stet for students. For lecturers it calls authoring.stet, results.stet, replay.stet, sets.stet, extensions.stet, mark_book.stet and reminders.stet, and links to mark_file.stet. src/reminder_mail.stet words and delivers the reminders, and saves what became of each.
- site/ is the page, and share/ is the notation that both sides use.

The lists of problems, sets and students use extra/data_table, as does the mark book. A set's problems are picked with widgets/combobox and ordered with extra/sortable, and not with MultiSelect, whose chips can't be reordered. The names of those whose reminders haven't gone are plain lists, since they have no columns. The matrices don't use it or its grid, which sort and filter rows of records, where a matrix has to keep its order and its brackets. The replay has the browser's slider, since widgets/range_slider is for two thumbs, and not extra/diff_view, which compares text. The kind of move is a row of toggles and not widgets/tabs, since it's part of what the form sends. widgets/toasts isn't used, as a toast would cover the Check button.

## Putting it online
Stet's pages are experimental, and `stet doc KNOWN.pages` lists their known bugs.

For a hosting service, run `stet release --verify --target x86_64-linux-gnu` and then `stet deploy docker`, which adds a Dockerfile and out/backup. Ship everything in out/, and give it these settings. `stet doc DEPLOY BACKUPS` has the rest.
- HOST=0.0.0.0 serves other machines, and PORT is 8080 by default. HOSTS lists the names that people call it by, separated by commas, such as notes.example.com or a router's nas.lan or nas.fritz.box. The server refuses any other, apart from an address or a local name such as localhost.
- STET_BEHIND_PROXY=https says that a proxy in front of it handles TLS. With no proxy, as on a local network, set it to `none`. Passwords and cookies then travel unencrypted.
- DATA is the folder that it saves in, which has to be on a disk that lasts. After the first start, set DATA_THERE=1, so that it won't start empty if that disk is missing. Back it up with `out/backup --from FOLDER --to NEW_FOLDER`, and never with cp.
- ADMIN_EMAIL and ADMIN_PASSWORD add an admin. Use an address that's yours, since its mail can reset the password. If no admin can sign in, a new address adds another.
- SMTP is the mail relay's HOST:PORT, and SMTP_LOGIN is user:password@HOST if it needs a login. MAIL_FROM is the sender's address, and SITE_URL is where a mail's links lead.
