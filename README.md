# Row Reduction Coach

A homework coach for systems of linear equations. A student names a row operation and types the table that it gives. The coach accepts any valid route, marks each cell that has a slip, and offers a next move from wherever she stands. A lecturer writes the problems, sees who has finished, and replays each attempt. Problems can be put in homework sets, which open by themselves and have deadlines, extensions and a mark book, from which a lecturer can email reminders to those who have work left. NOTES.md has the rules.

    ADMIN_EMAIL=you@example.com ADMIN_PASSWORD=a-long-password stet run --watch

Open http://127.0.0.1:8081 and sign in as that admin, who is the first lecturer. Write a problem or add the examples, and publish one, or put some in a set on the Sets screen. Then create a student's account in a private window, with the code that `stet run` prints in place of mail. This needs Node 22.15 or later.

Admins make others lecturers on the People screen, and can demote or disable each other. Lecturers can invite and disable students. To let in only those who are invited, change share/joining.stet.

## What's proved, and what's tested
`stet prove --thorough` proves these for every input. It takes Stet's own libraries at their word, such as the store and big integers, and a proof about a call says nothing of one that panics.

The mathematics:
- **Arithmetic is exact.** Each cell of a move's result is the number that the textbook's definition gives. Every fraction is in lowest terms.
- **Every valid move is judged,** unless it doesn't give the hint's table and would leave a number of over 300 digits. That holds from what she sends, if its numbers can be read. The table is accepted exactly when every cell is right, as long as her record has room. Otherwise the reply marks each wrong cell once and no other, and so does the worksheet that she comes back to.
- **Hints always get there.** Every table that isn't in reduced row echelon form has a hint, which is a valid move. Following them, one hint to each step, comes to an end at that form. The hinted move isn't refused when it's sent back as she was shown it, with a readable table of the right size. That holds for a multiplier of under 10,000 digits, and that hints never need a longer number is only tested.
- **No valid move changes a system's solutions,** among the fractions. A system is said to have no solution, one or infinitely many just when it has, and the formulas that are read off give exactly its solutions. Putting those into words is only tested.
- **A number that the server writes is read back as itself,** if it has under 10,000 digits. Reading other spellings, such as 0.25 or 2/4, is only tested.

The record:
- **No student can see another's attempt, marks or extension, or tell whether there is one,** from her name, her lists of sets and problems, her worksheet, or starting, submitting, asking for a hint and undoing. Each gives the same reply or refusal whatever the others have done or been given. It's proved for the same problems and sets, so it leaves out what she might guess from a lecturer's edit, which shows that nobody had started. It trusts sign-in to say who she is, and it doesn't cover the time that a reply takes.
- **A student isn't kept from her work.** She can start any published problem as she has read it, once any set that it's in has opened, and open any that she has started, even once it's hidden. Until she finishes, a screen that's up to date can submit, ask for a hint, and undo a step while her record has room.
- **No mutation can** change or delete a started problem, let a student change a problem, let a lecturer make an attempt, change or remove another's attempt, or rewrite a record.
- **Only what truly happened is recorded.** An attempt begins at a published problem's table, not before its set opens, and moves on by one event at a time until it's finished. A recorded move is right, a slip is a valid move with a wrong cell, and a hint is the one for her table. An undo goes back to the table that she was on when she made her last step that still stands. Each of these that's accepted is recorded, unless it's the same slip or hint again at that step, or a slip once the record is full.
- **A full record takes only hints and their moves,** and never refuses those or keeps a slip from being marked. When it counts as full, and that it then fits in a request's memory, are only tested.
- **The replay and the counts agree with the record.** The replay has a frame for each event, in order, with the table that she was looking at. Her table, her counts and whether she has finished are what her events add up to, on her worksheet and in her line of the class list. Gathering those lines is only tested.

Homework sets:
- **Work that's On time never becomes Late, whatever a lecturer does.** That's proved for work that isn't dated after the server's present time. In case the clock has been set back, it's also checked on every save.
- **No mutation can** let a student change a set or an extension, move a due time or a deadline earlier to a time that has passed, put a started problem in a set or take it out, change a started set's opening time or delete it, or take a problem out of the sets without hiding it. That the other changes are accepted, and saved as they were typed, is only tested.
- **Until a set opens, it and its problems aren't in a student's lists,** and opening, starting or working on one of its problems gets just the answer for one that doesn't exist. The exception is a problem that she had started before the clock was set back. That such a set makes no other difference to what she's sent is only tested.
- **Each mark in her list and in the mark book is what her record and her deadline add up to,** and their counts and totals are those of the problems that aren't withdrawn. Her deadline there and on her worksheet is the later of the due time and her own extension. The book has a column for each of the set's problems, and a row of the file has the book's marks in the same order. Who has a row, that her list leaves nothing out, the order of sets and problems, and the rest of the file are only tested.

Reminders:
- **Sending them changes no mark, deadline or record,** and no problem or set.
- **A reminder is made for each student who has work left and isn't disabled, and for nobody else.** It has her own deadline, and the titles of just the problems that her row of the mark book shows as unfinished and not withdrawn, in the set's order. They're made for any set that has opened, and for none that hasn't. Listing the accounts, queuing the reminders, and wording, addressing and delivering each mail are only tested.

The store's rules are also checked on every save. That only a lecturer can set someone else's name, and that a problem's set exists and has at most 20, are just checked there, and aren't proved. When a new build starts, it checks that each saved attempt adds up to its record and that each fraction is in lowest terms, but it doesn't judge old steps again. The compiler checks that only four functions can make the key to a saved attempt or extension: one for its owner, one that takes a lecturer, and the store's rules and invariants.

The rest is only tested, by `stet test --thorough --scripts`, which also needs Python 3 and Chromium:
- That a student can't use a lecturer's routes, such as sending reminders, and that the routes for accounts, or any that's added later, tell her nothing of another's work.
- That every way of simplifying a table ends at the same one, and that each screen gets the answer for the right table.
- The steps that are listed as her working, who is on a class list, the totals for each problem, the limits on a new problem, the coach's wording and every screen.
- The limits on a new set, time zones, and that no name or title in the file starts like a formula. The file was read back by two CSV parsers, but not opened in a spreadsheet.
- That a double click or a retried request sends reminders once, that they outlast an outage of the relay and a restart, and that a waiting one is dropped when NOTES.md says. They went to a simulated relay, and not a real one. If the server dies just as the relay takes one, it may arrive twice.
- Stale screens, races, lost replies, crashes and restarts. src/replay.tests and set_model.tests compare the server with plain models, week.tests plays a week's homework, and chasing.tests its reminders. test/largest.py takes the largest problem through the built server, compares it with Python's fractions, replays attempts that are full, downloads a full set's mark book, and reminds its class.

## Finding your way
- src/algebra/ is the mathematics. Start with hints.stet. systems.stet says what a solution is.
- src/attempt.stet judges a step, and src/coaching.stet puts that into words.
- src/state.stet has what's saved and its rules, and src/access.stet says who may do what. After changing a saved type, run `stet accept`.
- src/record.stet says what may be added to a record, src/capacity.stet how much it may hold, and src/validity.stet what it means to agree with one. src/privacy.stet is the proof that students stay apart. Lemmas are in the proofs/ folders under src/.
- src/marks.stet marks a student's work on a set, and src/set_rules.stet says how a set may change.
- The page calls src/homework.stet, problems.stet and working.stet for students. For lecturers it calls authoring.stet, results.stet, replay.stet, sets.stet, extensions.stet, mark_book.stet and reminders.stet, and links to mark_file.stet. src/reminder_mail.stet words and delivers the reminders.
- site/ is the page, and share/ is the notation that both sides use.

The lists of problems, sets and students use extra/data_table, as does the mark book. A set's problems are picked with widgets/combobox and ordered with extra/sortable, and not with MultiSelect, whose chips can't be reordered. The matrices don't use it or its grid, which sort and filter rows of records, where a matrix has to keep its order and its brackets. The replay has the browser's slider, since widgets/range_slider is for two thumbs, and not extra/diff_view, which compares text. The kind of move is a row of toggles and not widgets/tabs, since it's part of what the form sends. widgets/toasts isn't used, as a toast would cover the Check button.

## Putting it online
Stet's pages are experimental, and `stet doc KNOWN.pages` lists their known bugs.

For a hosting service, run `stet release --verify --target x86_64-linux-gnu` and then `stet deploy docker`, which adds a Dockerfile and out/backup. Ship everything in out/, and give it these settings. `stet doc DEPLOY BACKUPS` has the rest.
- HOST=0.0.0.0 serves other machines, and PORT is 8080 by default. HOSTS lists the names that people call it by, separated by commas, such as notes.example.com or a router's nas.lan or nas.fritz.box. The server refuses any other, apart from an address or a local name such as localhost.
- STET_BEHIND_PROXY=https says that a proxy in front of it handles TLS. With no proxy, as on a local network, set it to `none`. Passwords and cookies then travel unencrypted.
- DATA is the folder that it saves in, which has to be on a disk that lasts. After the first start, set DATA_THERE=1, so that it won't start empty if that disk is missing. Back it up with `out/backup --from FOLDER --to NEW_FOLDER`, and never with cp.
- ADMIN_EMAIL and ADMIN_PASSWORD add an admin. Use an address that's yours, since its mail can reset the password. If no admin can sign in, a new address adds another.
- SMTP is the mail relay's HOST:PORT, and SMTP_LOGIN is user:password@HOST if it needs a login. MAIL_FROM is the sender's address, and SITE_URL is where a mail's links lead.
