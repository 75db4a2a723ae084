# Reviews

## 2027-01-09, at 8745ea6
**No bug was found.** Four things below are for the owner to decide.

### What was tried
This used the built server, Chromium and a small local SMTP relay. Cases that take days ran in scenes.
- **The mathematics:** 300 random systems of every size, with random moves, slips and undos, and then hints to the end. The marked cells, last tables and written answers all agreed with Python's fractions. Also some 40 odd spellings of numbers, and empty and ragged tables.
- **Who sees what:** a visitor and a student on lecturers' routes, one student reusing another's request key, two students on one browser, and what an open page is sent while a classmate works.
- **Repeats and races:** one step sent eight times at once, double clicks, reloads in the middle of a step, two lecturers editing one problem or set, an edit after a student starts, and killing the server around a step or a mailing.
- **Sets:** the hours that summer time skips and repeats, the years 1 and 9999, a clock that's set back, a set opening on an open page, odd titles and names in the mail and the file, and 20 problems at 1,280 pixels.
- **Mail:** a relay that's down, slow or over its limit, and bad addresses among good ones. A crash while sending repeated 6 reminders of 40, as README.md warns that it may.
- **Size:** 200 students who had each finished 119 one-step problems. Each screen's data took under 40 ms. With all 200 following changes and working at once, the slowest step took 1.6 s.

### For the owner to decide
1. **Should a lecturer be told of reminders that never went?** With 40 students, the relay took 11 mails and then answered "550 Sender has exceeded the max emails per hour". The lecturer's count was 40. The other 29 were given up after one try, and didn't go once the limit was lifted. Only the server's log shows it. The same happens to a bad address, and after an outage of over three days. Sending again also mails those who got the first one.
2. **Should a reminder help someone whose invitation has expired?** Di was invited on 1 March and reminded on 10 March. The mail told her to open the coach, but her invitation's link had expired, "Forgot your password?" sent her nothing, and joining was refused. She's told to ask for a new invitation, but People shows the lecturer only "invited". Inviting her again kept her extension.
3. **Should deleting a set stop its waiting reminders?** With the relay down, a lecturer sent reminders, moved the set's opening to the future, and then deleted it. The mail still went when the relay came back, naming the set and its problem. NOTES.md says that moving the opening drops a reminder, but deleting the set before the next try undoes that.
4. **Should anyone be able to join?** That's the default. A stranger who joined and pressed Start locked the problem, and the set could no longer be deleted. Disabling her undid neither, and her row stayed in the mark book. Her account can't be deleted.

## 2027-01-09, at 1a6611e
This looked where the review above didn't. **It found one small bug, in how a phone draws a table.** No wrong mark or verdict was found.

### The bug
**On a phone, a number in a wide table is split across lines, and looks like another number.**
- **Input:** publish the table `2 1 1 1 1 -155000; 1 2 1 1 1 140000; 1 1 2 1 1 98000; 1 1 1 2 1 110000; 1 1 1 1 2 87500`. Open it as a student on a screen 390 pixels wide. This was seen in Chromium's phone mode.
- **Right answer:** row 1 ends in −155000, in one piece. She does her sums from this table, each misreading counts as a slip, and elsewhere in it one number above another is a fraction.
- **What it did:** the cell has "−15500", with "0" centered below it, and nothing shows that they're one number.
- **Shorter numbers do it too.** Follow the hints on `3 -12 125 7 -48 1250; 2 15 -7 11 24 -360; 5 1 -14 9 13 75; -4 7 21 -16 3 108; 6 -5 2 18 -25 -42`. At step 11, the circled −9650/69 is drawn as 965 over 0 over 69, and every step from there to the last has a split number. A table of the same size with one-digit entries had none.

### What was tried
This used the built server and Chromium, and a scene for a case that takes hours.
- **Editors:** adding and removing equations and unknowns, dragging a set's problems, picking from 130, typing a date while the class works, and a problem that's started or deleted during an edit. Also two lecturers on one extension, and the time zones of Nepal and Newfoundland.
- **Tables:** sorting and searching the mark book and the class list, a hidden column while the set is reordered, a long name at 1,280 pixels, and three of the largest problems worked to the end on a phone.
- **Accounts:** a lecturer inviting, deleting or disabling someone above her, a disabled invitation's link, being demoted or disabled with a page open, another person signing in on that page, and Back after signing out.
- **Running it:** upgrading the data of three earlier builds, a second server on the same data through a link, SITE_URL with a slash or a path, and nine tabs on a local network with no proxy. A data file that's empty, damaged or missing stops the server. One that's cut in half starts without its later work, and the log says so.
- **Size:** a record of 1,000 moves was finished by hints in the page, and replayed. A class of 2,501 got its mark book, its file and every reminder.
- **A long outage:** reminders were sent, the reply was lost for two minutes, and the lecturer sent them again 8 hours later. She was told that the earlier try may have been saved, and her next press went.

### For the owner to decide
1. **Should Enter in "Add a problem" ever save the set?** With a title that matches, it adds that problem. With a mistyped one, it saved the half-made set without that problem and went to its mark book. The opening time had passed, so the set was open at once.
2. **Should one student be able to take half of the server's memory?** A script sent the same slip again and again, with 10,000 digits in each of 30 cells. Her record held one slip, but a server that was limited to 1 GB grew from 33 MB to 486 MB in 21 seconds, and its data reached 882 MB on disk. Memory grew no further, and a classmate could still work. Disabling her and restarting didn't give it back.
