# Row Reduction Coach

A homework coach for systems of linear equations. A student names a row operation and types the table that it gives. The coach accepts any valid route, marks each cell that has a slip, and offers a next move from wherever she stands. A lecturer writes the problems, sees who has finished, and replays each attempt. NOTES.md has the rules.

    ADMIN_EMAIL=you@example.com ADMIN_PASSWORD=a-long-password stet run --watch

Open http://127.0.0.1:8081 and sign in as that admin, who is the first lecturer. Write a problem or add the examples, and publish one. Then create a student's account in a private window, with the code that `stet run` prints in place of mail. This needs Node 22.15 or later.

Admins make others lecturers on the People screen, and can demote or disable each other. Lecturers can invite and disable students. To let in only those who are invited, change share/joining.stet.

## What's proved, and what's tested
`stet prove --thorough` proves these for every input:
- **Arithmetic is exact.** Each cell of a move's result is the number that the textbook's definition gives.
- **Every valid move is judged,** unless it isn't the hinted one and would leave a number of over 300 digits. The table is accepted exactly when every cell is right, and comparing two tables finds just the cells that differ.
- **Hints always get there.** Every table that isn't in reduced row echelon form has a hint, which is a valid move and is never refused. Following them comes to an end, at that form. This rests on the library's greatest common divisor, which is checked on every call to leave no remainder.
- **No mutation can** change or delete a started problem, let a student change a problem, change or remove another's attempt, or rewrite an attempt's record.

The compiler checks that only three functions can open a saved attempt: one for its owner, one that takes a lecturer, and the store's rules. On every save, those rules also check that an attempt moves on only by a recorded step that's right, and that it isn't a lecturer's.

The rest is only tested, by `stet test --thorough --scripts`, which also needs Python 3:
- That no reply to a student changes with another's work. The time that a reply takes isn't compared.
- Reading typed numbers, keeping fractions in lowest terms, and that hints never lead to a number too long to type.
- That every route gives the same answer, and reading that answer off the last table.
- That the routes pass the right things to the proved functions, the coach's wording, undo, the counts, the replay and every screen.
- Stale screens, races, lost replies, crashes and restarts. test/largest.py takes the largest problem through the built server, and compares it with Python's fractions.

## Finding your way
- src/algebra/ is the mathematics. Start with hints.stet.
- src/attempt.stet judges a step, and src/coaching.stet puts that into words.
- src/state.stet has what's saved and its rules, and src/access.stet says who may do what. After changing a saved type, run `stet accept`.
- The page calls src/problems.stet and working.stet for students, and authoring.stet, results.stet and replay.stet for lecturers.
- site/ is the page, and share/ is the notation that both sides use.

The lists of problems and students use extra/data_table. The matrices don't use it or its grid, which sort and filter rows of records, where a matrix has to keep its order and its brackets. The replay has the browser's slider, since widgets/range_slider is for two thumbs, and not extra/diff_view, which compares text. The kind of move is a row of toggles and not widgets/tabs, since it's part of what the form sends. widgets/toasts isn't used, as a toast would cover the Check button.

## Putting it online
Stet's pages are experimental, and `stet doc KNOWN.pages` lists their known bugs.

For a hosting service, run `stet release --verify --target x86_64-linux-gnu` and then `stet deploy docker`, which adds a Dockerfile and out/backup. Ship everything in out/, and give it these settings. `stet doc DEPLOY BACKUPS` has the rest.
- HOST=0.0.0.0 serves other machines, and PORT is 8080 by default. HOSTS lists the names that people call it by, separated by commas, such as notes.example.com or a router's nas.lan or nas.fritz.box. The server refuses any other, apart from an address or a local name such as localhost.
- STET_BEHIND_PROXY=https says that a proxy in front of it handles TLS. With no proxy, as on a local network, set it to `none`. Passwords and cookies then travel unencrypted.
- DATA is the folder that it saves in, which has to be on a disk that lasts. After the first start, set DATA_THERE=1, so that it won't start empty if that disk is missing. Back it up with `out/backup --from FOLDER --to NEW_FOLDER`, and never with cp.
- ADMIN_EMAIL and ADMIN_PASSWORD add an admin. Use an address that's yours, since its mail can reset the password. If no admin can sign in, a new address adds another.
- SMTP is the mail relay's HOST:PORT, and SMTP_LOGIN is user:password@HOST if it needs a login. MAIL_FROM is the sender's address, and SITE_URL is where a mail's links lead.
