# Reviews

## 2027-01-07, at afcc637

### Bugs
**1. SIGTERM doesn't save the game while the terminal is frozen,** as it is behind an SSH link that has stalled.
- Input: run `tmp/main --seed 7 --logbook FILE`, with a new FILE, on a pseudo-terminal of 80 by 24. Press Space, `1`, `2`, `3` and `z`. Stop reading the game's output, but keep the terminal open, so that it fills up (about 16 KB here). After 20 seconds, send SIGTERM, and read nothing until the game has ended. Start again on the same logbook.
- Right answer: Monday is paused at about 08:50, with three gates open, two tortoises across and seven heads of lettuce. README.md says that the logbook is saved on SIGTERM, and rule 10 of NOTES.md that leaving and coming back changes nothing. That's what comes back if the output is read throughout, or if the terminal thaws or closes two seconds after the signal.
- What it did: it ended by the signal 12 seconds later, with no save and no warning. It came back at 08:00, with the gates shut, nobody across and eight heads. This happened in three runs of three, and with SIGHUP too. Later in the day it comes back at the last whole hour, so at most an hour of the station clock is lost.

### For the owner to decide
- **A file that's copied over the logbook during a game is overwritten without warning.** With seed 7 running, `cp` a logbook with a week on seed 8 onto it, and press `q` and `y`. The status is 0, and the logbook has only seed 7's game. So a backup that's restored while a game is open is undone. NOTES.md protects only a file that's *moved* into place, and that one is left alone. Should a copy be too?
- **A hard link to a logbook becomes a separate logbook at the first save.** Play by one name and quit, and the other name still has the old game. NOTES.md says that a link "is the same logbook", which holds only for a symbolic link.
- **`u` can't mend a gate that was shut by a slip once a train has locked it,** which is NOTES.md's open question. On seed 7's Monday, press `3` twice at 08:00. `u` is refused at 08:36, and opens the gate at 08:46. Opening it sooner would break SPEC.md, so this looks right.

### What was tried, with nothing else found
- The built game, on a pseudo-terminal: a whole week in real time, with a second try and several restarts; the ticket's cases 2, 3 and 7; and `u` twice, in bursts of keys, behind the help and the question, on a report, in a new try, after coming back, and on a head that's 29 minutes old or has just been eaten. Also pasted text, escape sequences and bytes that aren't UTF-8.
- Forty days of random controls with about 1,500 `u`s that had something to take back, on every weekday and on seeds at both ends of the range. Each head was judged against the same day without it, and each day against a twin that was saved and read back every ten ticks or so.
- Leaving by Ctrl-C, by five signals, by a signal sent twice, by closing the terminal (with SIGHUP ignored too), and by closing it or killing the game after Ctrl-Z.
- Logbooks with odd and 255-byte names, behind relative, chained, dangling and looping links, in a linked or missing home folder, cut short, doubled, in use, and removed or replaced during a game, along with their folders.

### What's called proved
Four slips were made in a scratch copy, and all 176 claims still proved. README.md now says less for each. The committed program has none of them.
- `q` is ignored in a small window. The tests catch this.
- `?` forgets the control to take back. The tests catch this.
- A save overwrites a different file that was moved into the logbook's place. The tests catch this.
- A train that overruns a red signal gathers full speed once it's on the crossing. `stet test` passes too, so neither a claim nor a test holds it to a crawl there.

## 2027-01-08, at ce2597f

This looked where the review above didn't. Its bug is still there.

### Bugs
**1. While the terminal isn't taking output, Space, `q` and Ctrl-C do nothing, but the day runs on and is saved.** The bug above is a signal that doesn't save. This one needs no signal, and the game comes back later than it was left.
- Input: run `tmp/main --seed 7 --logbook FILE`, with a new FILE, on a pseudo-terminal of 80 by 24. Press Space, `1`, `2`, `3` and `z`. Stop reading the game's output, but keep the terminal open, so that it fills up. After 20 seconds, type Space. Wait another 60 seconds, and then read the output again.
- Right answer: Monday is paused at 08:50, with 11¼ minutes lost, as it is if the output is read throughout. README.md says that Space pauses, that `q` "stops the clock until you answer" and that Ctrl-C quits. A game that can't hear the player could also fairly stop its clock, as it does in a small window.
- What it did: the clock ran at full speed, and the game saved at 09:00, 10:00 and 11:00. It paused only once the output was read, at 11:19, with over 400 minutes lost. `q` asked only then, and `q` `y` and Ctrl-C ended the game only then, and it came back at 11:19. With a wait of 228 seconds in place of 60, the day ran to nightfall, and the logbook had a try of 4830¾ that the player had paused or quit at 08:50. That happened with each of Space, `q` `y` and Ctrl-C.
- It also happens without a full buffer, if output is stopped by flow control (`tcflow` with `TCOOFF`). Stopped at 08:10, with Space typed two seconds later and output restarted 30 seconds after that, it paused at 09:29. A terminal that's merely slow, down to 120 bytes a second, paused on time.

### For the owner to decide
- **A second Enter on Friday's report loses the week's report for good.** With two presses a tenth of a second apart, seed 8's Monday is running, and nothing leads back to the five rows or to `First week on this seed`. The record is kept. `--seed 7` is then refused, since seed 8's week is under way. Should the week's report ignore Enter for a moment?
- **A slip onto `r` at Friday's report costs a whole day before the week can count.** Friday's try still stands, but Enter, `u` and starting again don't bring the report back, so it takes four more minutes to finish the week.
- **SIGTERM allows five seconds for the save, which a stalled disk can miss.** With each `fsync` held up for seven seconds, a game that was stopped at 08:20 came back at 08:00, with its logbook whole. It did say that it couldn't save. With three seconds, it saved.

### What was tried, with nothing else found
- Odd, repeated and joined options, and seeds out of range. An empty, unset or relative `HOME`, other values of `TERM`, windows from 0 by 0 to 500 by 200, and `--new` with its input or output redirected, which drops nothing.
- Every byte that isn't one of the game's keys, unfinished key sequences, and mouse clicks in both encodings. Held keys and constant resizing don't change the clock's rate. Ctrl-Z with `fg`, `bg`, a resize or no shell, and SIGSTOP, make up no ticks.
- Real saves with `fsync`, the rename or `fchmod` failing, with a limit on file size, and killed at the `fsync` or the rename. Each left the logbook whole, and no stray file was left after the next game. A save keeps the logbook's permissions.
- Thirteen ways and mixtures of leaving, such as SIGTERM with SIGHUP or `y` and then closing the terminal, on a fast disk, on a slow one, and during the save that finishes a week. Nothing was lost or counted twice.
- Four games started at once on a missing logbook, thirty times. Exactly one got it each time.
- Logbooks that the last release before `u` wrote, in the day and at a report. They came back the same.
- About 96,000 frames from forty days of random controls, each compared with the game's state: gates, signals, arrows, tortoises, queues, the next train in the timeline, and the length of the news.

README.md's account of what's proved wasn't checked again, as the issue asked.
