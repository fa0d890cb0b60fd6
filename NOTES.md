# Notes

## Open questions about the spec
None.

## Rules that must always hold
1. No train is ever on the crossing while a tortoise is on its track. It starts braking early enough, never stops harder than its brakes allow, and never jumps or vanishes.
2. A gate refuses to open exactly when a train on its track can no longer stop and hasn't yet passed. A tortoise steps onto a track only through an open gate.
3. Hiding time is decided by the train's speed and distance alone. A faster or nearer train never frightens less, and a hiding tortoise doesn't move.
4. Every tick that a train is late is charged once, and no other tick is charged.
5. The report accounts for every tortoise once, and none gives up before its patience has run out.
6. A train or a tortoise gets going again once nothing holds it up.
7. A control changes its own gate, signal or lettuce, and nothing else.
8. Apart from Ctrl-C, no key ends the game except `y` in answer to the question whether to quit.
9. Asking and then staying changes nothing: not the clock, a gate, a signal, the lettuce or the report.
10. With a working disk, leaving and coming back changes nothing, whatever state the terminal is in. The same controls at the same ticks give the same reports, however often the game is put down.
11. Each try and each finished week counts once, the week's totals are the sums of its rows, and a record is never lost or made worse.
12. The game never damages a logbook, or overwrites a file that it refused. A save never overwrites what something else has put in the logbook before it.
13. `u` changes only the one gate, signal or head of lettuce that it takes back. It never moves the clock, a train or a tortoise.
14. Taking back never gains lettuce. A head that has done any good stays spent, so at most eight do any good in a day.
15. The day doesn't run on while the game can't show it or hear the keys, beyond two seconds.

## Other rules
- A tick is a quarter of a minute on the station clock, and the day runs from 08:00 to 18:00.
- A crossing is occupied track by track. A train halts for a tortoise on its own track, and runs past those on the others.
- A train brakes for an open gate as it would for a tortoise. Gates never shut by themselves.
- A train is late for every tick after its timetabled time, until its nose reaches the crossing.
- A track holds one train at a time. One that's kept waiting behind another is charged for its own late ticks, and no timetable makes a train late by itself.
- An emergency stop can't be called off, and the train then stands for 7½ minutes while its brakes recharge.
- A train that can't stop gently for a red signal slows as much as it can and goes through, provided that the crossing is clear. While its signal is red, a train on the crossing slows to a crawl, and gathers no speed beyond that until it has passed.
- A gate can always be shut, and lets out those who are already on its track.
- Tortoises cross a track in single file, with a lane for each direction. The grass has room for everyone.
- Patience is 50, 70 or 100 minutes, by age. It's spent only by standing at a gate, not by hiding, and it carries over from one gate to the next.
- Hiding time is 2 ticks for each unit of speed above a crawl, less 4 for each row of distance. The distance is the rows to the nearer rail, plus a row for each two whole columns between the crossing and the train. Scares don't add up: the longest one counts.
- A train on yellow frightens by its real speed and distance, like any other, so an express that's slowing down or pulling away can still send tortoises into their shells.
- A tortoise is frightened where it stood as the tick began, so one who has just come or stepped feels the change a tick later.
- A hiding tortoise doesn't eat or notice lettuce, and time in its shell doesn't count toward its basking.
- About one tortoise in eight basks on a rail for 25 minutes.
- Lettuce restores patience, and lures a basking tortoise off the rails. It changes neither a tortoise's pace nor its hiding time.
- A head of lettuce lasts 30 minutes, whether or not anyone is hiding, and a second can't be dropped on top of it.
- `u` takes back the last control of this try, however long ago it was used, and goes back one step only. A refused control, a refused `u`, a pause and the help don't change which was last.
- `u` is refused at a locked gate, as the gate's own key is and with the same news, and works once the train has passed.
- It's too late to take a head back once it has restored any patience, ended any basking or lasted its 30 minutes. A tortoise who is hiding, or who passes with all its patience, doesn't spend it. Even a tick's worth of patience does.
- A refused `u` says `It's too late to take that lettuce back.` or `There's nothing to take back.` Like any refusal, that shows for 25 ticks, or until the next control or `u`.
- The last control is saved, so `u` works after coming back. A logbook from before there was a `u` has nothing to take back.
- The news warns of a tortoise with 15 minutes of patience or less only while it's held up. It names a lettuce key only if a head can be dropped there and the tortoise is out of its shell.
- There are 40 names, so on a busy day the last tortoises share theirs with the first.
- A tortoise who is still on the way at nightfall is reported as stranded. For the stars, it counts like one who gave up, as 15 lost minutes. Up to 20 minutes earns five stars, 60 four, 120 three and 240 two.
- The clock stops while the window is too small.
- It also stops once a frame has waited 1½ seconds for the terminal, since no key is heard meanwhile. Keys that were typed by then come before the next tick, and no ticks are made up. Among them, Alt and a key counts as that key, since it can't be told from an Esc that was typed earlier.
- A terminal that can't keep up with the game's output, which is about 2.5 KB a second, plays on with fewer frames. Its clock is slower by the time that it spends waiting.
- `q` asks `Quit the game?   y to quit   n or Space to stay` in a running day, a pause, the help, the report and a window that's too small. The question takes the place of the line that offers the keys, or of the small window's message, and hides nothing else.
- While it's asked, the clock stands still, and the game heeds only `y`, `n` and Space. Another `q` or a resize leaves it up. The terminal's own keys still work: Ctrl-C ends the game, Ctrl-Z suspends it and Ctrl-L redraws it.
- `y` quits with status 0, or 1 if the save on leaving fails. `n` or Space puts the player back exactly where they were and does nothing more, and no ticks are made up. When nothing is asked, `y` and `n` do nothing.
- A try's score is its lost minutes, plus 15 for each tortoise who didn't get across. It counts at nightfall. A day's lowest-scoring try stands, the earlier on a tie.
- A week counts when Enter is pressed on Friday's report, and not before. A seed's record is its lowest finished week.
- `r` on Friday's report starts a try, which must reach nightfall before the week can count.
- For a second after Enter brings up the week's report, Enter and `r` do nothing, then or later. There's no such wait on a day's report, or on coming back to a saved week's report. The second counts from when the report is drawn, so a slow save or a frozen terminal doesn't use it up. It goes on while `q` is asking.
- A week is under way from its first tick until it's finished. With no option the game goes back to where it was left even if no week is under way, but `--seed` then starts afresh, even on the same seed.
- The save at 08:00 is made as a day begins, so `--new` drops the old week as soon as the help is up. It's made again when the help is left at 08:00, so that a game that's killed in its first hour comes back paused in the day.
- Ctrl-Z saves too, since a frozen terminal can hold the game for good as it's suspended or resumed.
- On a frozen terminal, a signal saves at once. The game then waits to put the terminal back, and ends by the signal after about ten seconds if it can't. Keys that it hadn't heard by the signal are dropped.
- A disk that stalls for longer than the five seconds after a signal loses that last save, and leaves the logbook whole.
- A failed save isn't tried again until the next is due. If the save on leaving fails, Ctrl-C and signals keep their usual status.
- `Not saved` and `Practice` are on the top row of every page. A window that's too small shows `Not saved` below its message.
- Practice goes on from day to day, and from Friday to the next seed's Monday. It ignores `--logbook`.
- A logbook that can't be written at the start, because it's read-only or is missing and can't be made, is refused with status 1. One that opens for writing is played, and shows `Not saved` if a save then fails, as on a full disk.
- A missing logbook is made, empty, as the game starts, but its folder isn't. A symbolic link to a logbook is followed, and is the same logbook. A hard link becomes a separate one at the first save. A folder, a pipe or a device is refused.
- If the logbook is removed or emptied during a game, the next save makes it again. Any other file that's moved into its place or copied over it is left alone, unless it's what this game last saved, and saves fail until it's gone. One that's copied over it stays in use by this game until that ends.
