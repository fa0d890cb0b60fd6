# Notes

## Open questions about the spec
None.

## Rules that must always hold
1. No train is ever on the crossing while a tortoise is on its track. It starts braking early enough, never stops harder than its brakes allow, and never jumps or vanishes.
2. A gate refuses to open exactly when a train on its track can no longer stop and hasn't yet passed. A tortoise steps onto a track only through an open gate.
3. Hiding time is decided by the train's speed and distance alone. A faster or nearer train never frightens less, and a hiding tortoise doesn't move.
4. Every tick that a train is late is charged once, and no other tick is charged.
5. The report accounts for every tortoise once, and none gives up before its patience has run out.
6. A train or a tortoise gets going again once nothing holds it up.
7. A control changes its own gate, signal or lettuce, and nothing else.
8. Apart from Ctrl-C, no key ends the game except `y` in answer to the question whether to quit.
9. Asking and then staying changes nothing: not the clock, a gate, a signal, the lettuce or the report.
10. With a working disk, leaving and coming back changes nothing, whatever state the terminal is in. The same controls at the same ticks give the same reports, however often the game is put down.
11. Each try and each finished week counts once, the week's totals are the sums of its rows, and a record is never lost or made worse.
12. The game never damages a logbook, or overwrites a file that it refused. A save never overwrites what something else has put in the logbook before it.
13. `u` changes only the one gate, signal or head of lettuce that it takes back. It never moves the clock, a train or a tortoise.
14. Taking back never gains lettuce. A head that has done any good stays spent, so at most eight do any good in a day.
15. The day doesn't run on while the game can't show it or hear the keys, beyond two seconds.

## Other rules
These are the ones that neither SPEC.md nor README.md gives.

**The crossing**
- A track holds one train at a time. One that's kept waiting behind another is charged for its own late ticks.
- A gate never shuts by itself. It can always be shut, and lets out those who are already on its track.
- Each direction has its own lane over a track, and the grass has room for everyone.
- Hiding time is 2 ticks for each unit of speed above a crawl, less 4 for each row of distance, whatever the signal shows. The distance is the rows to the nearer rail, plus a row for each two whole columns between the crossing and the train, from where the tortoise stood as the tick began. Scares don't add up: the longest one counts.
- About one tortoise in eight basks on a rail. Time in its shell doesn't count toward its basking.
- A head of lettuce can't be dropped on top of another. Restoring even a tick's worth of patience spends it, but a tortoise who passes with all its patience doesn't.
- There are 40 names, so on a busy day the last tortoises share theirs with the first.

**Keys and the screen**
- `u` reaches the last control however long ago it was used, even after a refused `u` or after coming back. A logbook from before there was a `u` has nothing to take back.
- A refusal is news for at most 25 ticks, or until the next control or `u`. A refused `u` says `It's too late to take that lettuce back.` or `There's nothing to take back.`, or at a locked gate what the gate's own key would.
- The news warns of a tortoise with 15 minutes of patience or less only while it's held up. It names a lettuce key only if a head can be dropped there and the tortoise is out of its shell.
- `q` asks `Quit the game?   y to quit   n or Space to stay` in place of the line that offers the keys, or of a small window's message, and hides nothing else. Only those answers and the terminal's own Ctrl-C, Ctrl-Z and Ctrl-L are then heeded, and a resize leaves it up. When nothing is asked, `y` and `n` do nothing.
- `Not saved` and `Practice` are on the top row of every page. A window that's too small stops the clock, and shows `Not saved` below its message.

**Weeks**
- A week is under way from its first tick until it's finished. At other times `--seed` starts afresh, even on the same seed.
- `r` on Friday's report starts a try, which must reach nightfall before the week can count.
- An Enter or `r` in the first second of the week's report is dropped. That second counts from when the report is drawn, so a slow save or a frozen terminal doesn't use it up, and it goes on while `q` is asking. There's no wait on coming back to a saved week's report.
- Practice goes on from Friday to the next seed's Monday.

**Saving**
- The save at 08:00 is made as a day begins, so `--new` drops the old week as soon as the help is up. It's made again when the help is left at 08:00. A failed save isn't tried again until the next is due, and doesn't change the status that Ctrl-C or a signal gives.
- A missing logbook is made, empty, as the game starts, but its folder isn't. One that can't be made is refused, as is a folder, a pipe or a device. One that opens for writing is played, even on a full disk.
- A symbolic link to a logbook is the same logbook. A hard link becomes a separate one at the first save.
- If the logbook is removed, emptied or replaced by this game's own last save, the next save works. A file that's copied over it is in use by this game until that ends, and one that's moved into its place isn't.

**Stalled links**
- Keys that were typed during a stall come before the next tick. Among them, Alt and a key counts as that key, since it can't be told from an Esc that was typed earlier.
- A terminal that can't keep up with about 2.5 KB a second gets fewer frames, and its clock is slower by the time that it spends waiting.
- On a frozen terminal, a signal saves at once, and keys that the game hadn't heard are dropped. The game then waits to put the terminal back, and ends by the signal after about ten seconds if it can't.
