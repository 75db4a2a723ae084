# Row Reduction Coach

This is a web app that coaches a class through homework on systems of linear equations. A student names a row operation and types the table that it gives. The coach accepts any valid route, points to each cell that has a slip, and offers a hint from wherever she stands. Her lecturer writes the problems, sees who has finished, and can replay each attempt.

A lecturer can also put problems in homework sets. A set opens by itself, and has a deadline, extensions and a mark book, from which the lecturer can email reminders to those who have work left.

[NOTES.md](NOTES.md) has the exact rules, and [AGENTS.md](AGENTS.md) shows a programmer around the code.

## Try it
You need Stet, and Node 22.15 or later. Start the server from this folder, with an admin who will be the first lecturer:

    ADMIN_EMAIL=lee@example.com ADMIN_PASSWORD=a-long-password stet run --watch

1. **Publish a problem.** Open http://127.0.0.1:8081 and sign in with that address and password. Press **Add five examples**, open **Two lines**, and press **Publish**.
2. **Join as a student.** Open the same address in a private window, and press **Create an account**. Enter `ann@example.com`, the name `Ann` and the password `another-password`, and press **Join**. The server prints its mail in the terminal, so copy the code from there and press **Join** again.
3. **Start.** Open **Two lines** and press **Start**. The equations 2x + 4y = 10 and 3x + 5y = 13 are now a table:

       2  4 | 10
       3  5 | 13

4. **Make a slip.** Press **Scale a row**, and multiply row 1 by `1/2`. Type `1`, `2` and `6` in the row's three boxes, and press **Check my step**. The coach marks the 6 and says "In row 1, right side: Work out (1/2) × 10 again." Change it to `5`, and check again.
5. **Take a hint.** Press **Give me a hint**, and the coach says "Add −3 times row 1 to row 2." Press **Use this move**, type `0`, `-1` and `-2`, and check.
6. **Finish.** Scale row 2 by `-1`, and check `0`, `1` and `2`. Then press **Add a multiple**, add `-2` times row 2 to row 1, and check `1`, `0` and `1`. The coach shows x = 1 and y = 2, and says "You made 4 moves, with 1 slip and 1 hint."
7. **Replay it.** In the lecturer's window, Ann is now listed as Finished. Press **Replay** beside her name, and then **Next** to go through her work. The first thing that she did is shown as "In row 1, right side: typed 6 instead of 5."

Sets are made on the Sets screen. On People, a lecturer can invite and disable students. An admin can also make lecturers there, and can demote or disable any other admin. Anyone with an email address can join as a student, unless you turn that off in share/joining.stet.

## What is proved, and what is only tested
`stet prove --thorough` proves the following for every input. The proofs are about the server. They trust Stet's libraries, such as its store, big integers and sign-in, and say nothing of a call that panics.

- **The marking is exact.** Any valid move is checked in exact fractions, if her numbers can be read and her table is the right size. A step is right just when every cell is, and otherwise only the wrong cells are marked. The limits on digits and on a record, below, are the only exceptions.
- **The hints get there.** Every unfinished table has a hint, and following the hints reaches a fully simplified table. A hinted move that she sends as it was shown, with a table of numbers of the right size, is never refused. That's proved for a multiplier of under 10,000 digits, and it's only tested that hints never need a longer one.
- **The answer is the system's own.** No valid move changes the solutions among the fractions, and the coach's formulas give exactly those.
- **Students stay apart.** A student's lists, worksheets and steps tell her nothing of another's attempt, marks or extension, and her lists leave out a set until it opens. This doesn't cover how long a reply takes, or what she might guess from a lecturer's edit.
- **The record is true.** Only what happened is recorded, and nobody can rewrite it, or change or delete a started problem. The replay and her counts agree with it.
- **The marks are fair.** Each mark follows from her record and her deadline, and work that is On time never becomes Late, whatever a lecturer does. If the server's clock has been set back, that last rule is checked on every save instead.
- **Reminders are written for the right people.** One is written for each current student who has work left, with her own deadline and just the problems that she has left. Sending them changes no mark, deadline or record.

A few rules, such as a set's limit of 20 problems, are checked on every save and aren't proved. Take the rest as only tested, by `stet test --thorough --scripts`, which also needs Python 3 and Chromium. That includes:

- what each screen draws and sends, and that it's given the answer for the right table;
- the wording of hints, answers and mail;
- that a student is kept out of the lecturers' screens;
- reading a number that isn't spelled as the coach would write it, such as 0.25 or 2/4;
- who is on a class list or in a mark book, the order of each list, and all of the mark book's file but its marks;
- fetching the accounts to remind, and queuing and delivering each mail;
- what happens with stale screens, races, lost replies, crashes and restarts.

The tests use a simulated mail relay and no browser but Chromium. No real phone or spreadsheet was tried.

## Limits
- A problem has 1 to 5 equations in 1 to 5 unknowns, with numerators and denominators of up to 6 digits. A set has up to 20 problems.
- A move is refused if it would leave a number of over 300 digits, unless it gives the same table as the hint. That goes even for a swap.
- An attempt's record of moves, slips, hints and undos is full at 1,000 of them, or once its replay has nearly 5 million digits. The student can still finish by following the hints.
- A run of up to 20 digits stays in one piece on screens from 320 pixels up. A longer one may wrap, and so may one in a title or in instructions. A multiplier that's too long for its box is cut short there, and is written out beside the tables.
- A reminder that the relay refuses may be given up at once, and one that it takes and later bounces counts as gone. If the server dies just as the relay takes one, it may arrive twice.
- A student with a script can take about half of the server's memory by repeating one huge slip. Her classmates can still work, but disabling her and restarting doesn't give it back.

## Putting it online
The page is built on Stet's support for web pages, which is still experimental.

For a hosting service, run `stet release --verify --target x86_64-linux-gnu` and then `stet deploy docker`, which adds a Dockerfile and out/backup. Ship everything in out/, and give it these settings:

- HOST=0.0.0.0 serves other machines, and PORT is 8080 by default.
- HOSTS lists the names that people call it by, separated by commas, such as coach.example.com. The server refuses any other, apart from an IP address or a local name such as localhost.
- STET_BEHIND_PROXY=https says that a proxy in front of it handles TLS. With no proxy, as on a local network, set it to `none`. Passwords and cookies then travel unencrypted.
- DATA is the folder that it saves in, which has to be on a disk that lasts. After the first start, set DATA_THERE=1, so that it won't start empty if that disk is missing. Back it up with `out/backup --from FOLDER --to NEW_FOLDER`, and never with cp.
- ADMIN_EMAIL and ADMIN_PASSWORD add an admin. Use an address that's yours, since its mail can reset the password. If no admin can sign in, a new address adds another.
- SMTP is the mail relay's HOST:PORT, and SMTP_LOGIN is user:password@HOST if it needs a login. MAIL_FROM is the sender's address, and SITE_URL is where a mail's links lead.
