# Reviews

## 2027-01-07, at afcc637

### Bugs
**1. SIGTERM doesn't save the game while the terminal is frozen,** as it is behind an SSH link that has stalled.
- Input: run `tmp/main --seed 7 --logbook FILE`, with a new FILE, on a pseudo-terminal of 80 by 24. Press Space, `1`, `2`, `3` and `z`. Stop reading the game's output, but keep the terminal open, so that it fills up (about 16 KB here). After 20 seconds, send SIGTERM, and read nothing until the game has ended. Start again on the same logbook.
- Right answer: Monday is paused at about 08:50, with three gates open, two tortoises across and seven heads of lettuce. README.md says that the logbook is saved on SIGTERM, and rule 10 of NOTES.md that leaving and coming back changes nothing. That's what comes back if the output is read throughout, or if the terminal thaws or closes two seconds after the signal.
- What it did: it ended by the signal 12 seconds later, with no save and no warning. It came back at 08:00, with the gates shut, nobody across and eight heads. This happened in three runs of three, and with SIGHUP too. Later in the day it comes back at the last whole hour, so at most an hour of the station clock is lost.

### For the owner to decide
- **A file that's copied over the logbook during a game is overwritten without warning.** With seed 7 running, `cp` a logbook with a week on seed 8 onto it, and press `q` and `y`. The status is 0, and the logbook has only seed 7's game. So a backup that's restored while a game is open is undone. NOTES.md protects only a file that's *moved* into place, and that one is left alone. Should a copy be too?
- **A hard link to a logbook becomes a separate logbook at the first save.** Play by one name and quit, and the other name still has the old game. NOTES.md says that a link "is the same logbook", which holds only for a symbolic link.
- **`u` can't mend a gate that was shut by a slip once a train has locked it,** which is NOTES.md's open question. On seed 7's Monday, press `3` twice at 08:00. `u` is refused at 08:36, and opens the gate at 08:46. Opening it sooner would break SPEC.md, so this looks right.

### What was tried, with nothing else found
- The built game, on a pseudo-terminal: a whole week in real time, with a second try and several restarts; the ticket's cases 2, 3 and 7; and `u` twice, in bursts of keys, behind the help and the question, on a report, in a new try, after coming back, and on a head that's 29 minutes old or has just been eaten. Also pasted text, escape sequences and bytes that aren't UTF-8.
- Forty days of random controls with about 1,500 `u`s that had something to take back, on every weekday and on seeds at both ends of the range. Each head was judged against the same day without it, and each day against a twin that was saved and read back every ten ticks or so.
- Leaving by Ctrl-C, by five signals, by a signal sent twice, by closing the terminal (with SIGHUP ignored too), and by closing it or killing the game after Ctrl-Z.
- Logbooks with odd and 255-byte names, behind relative, chained, dangling and looping links, in a linked or missing home folder, cut short, doubled, in use, and removed or replaced during a game, along with their folders.

### What's called proved
Four slips were made in a scratch copy, and all 176 claims still proved. README.md now says less for each. The committed program has none of them.
- `q` is ignored in a small window. The tests catch this.
- `?` forgets the control to take back. The tests catch this.
- A save overwrites a different file that was moved into the logbook's place. The tests catch this.
- A train that overruns a red signal gathers full speed once it's on the crossing. `stet test` passes too, so neither a claim nor a test holds it to a crawl there.
