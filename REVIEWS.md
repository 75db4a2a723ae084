# Reviews

## 2027-01-09, at 8745ea6
**No bug was found.** Four things below are for the owner to decide.

### What was tried
This used the built server, Chromium and a small local SMTP relay. Cases that take days ran in scenes.
- **The mathematics:** 300 random systems of every size, with random moves, slips and undos, and then hints to the end. The marked cells, last tables and written answers all agreed with Python's fractions. Also some 40 odd spellings of numbers, and empty and ragged tables.
- **Who sees what:** a visitor and a student on lecturers' routes, one student reusing another's request key, two students on one browser, and what an open page is sent while a classmate works.
- **Repeats and races:** one step sent eight times at once, double clicks, reloads in the middle of a step, two lecturers editing one problem or set, an edit after a student starts, and killing the server around a step or a mailing.
- **Sets:** the hours that summer time skips and repeats, the years 1 and 9999, a clock that's set back, a set opening on an open page, odd titles and names in the mail and the file, and 20 problems at 1,280 pixels.
- **Mail:** a relay that's down, slow or over its limit, and bad addresses among good ones. A crash while sending repeated 6 reminders of 40, as README.md warns that it may.
- **Size:** 200 students who had each finished 119 one-step problems. Each screen's data took under 40 ms. With all 200 following changes and working at once, the slowest step took 1.6 s.

### For the owner to decide
1. **Should a lecturer be told of reminders that never went?** With 40 students, the relay took 11 mails and then answered "550 Sender has exceeded the max emails per hour". The lecturer's count was 40. The other 29 were given up after one try, and didn't go once the limit was lifted. Only the server's log shows it. The same happens to a bad address, and after an outage of over three days. Sending again also mails those who got the first one.
2. **Should a reminder help someone whose invitation has expired?** Di was invited on 1 March and reminded on 10 March. The mail told her to open the coach, but her invitation's link had expired, "Forgot your password?" sent her nothing, and joining was refused. She's told to ask for a new invitation, but People shows the lecturer only "invited". Inviting her again kept her extension.
3. **Should deleting a set stop its waiting reminders?** With the relay down, a lecturer sent reminders, moved the set's opening to the future, and then deleted it. The mail still went when the relay came back, naming the set and its problem. NOTES.md says that moving the opening drops a reminder, but deleting the set before the next try undoes that.
4. **Should anyone be able to join?** That's the default. A stranger who joined and pressed Start locked the problem, and the set could no longer be deleted. Disabling her undid neither, and her row stayed in the mark book. Her account can't be deleted.
