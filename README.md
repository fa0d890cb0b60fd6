# Tortoise Crossing

A terminal game. You keep the crossing where tortoises go over three railroad tracks, and neither they nor the trains can hurry. A fast train frightens tortoises into their shells, and one who is hiding on a track holds up the next express. A day takes four minutes, and ends with a report of the trains' lost minutes and the tortoises who gave up waiting. Five days make a week, which you can put down at any time, and each seed has a record to beat.

## Running it
It needs a UTF-8 terminal of at least 80 by 24.

    stet build
    tmp/main

| Option | What it does |
|-|-|
| none | Goes back to where you left off: at the same report, in the help, or paused in the day. The first time, it draws a seed. |
| `--seed N` | Resumes that seed's week if it's under way, and starts it if none is. If another is, it refuses with status 2. |
| `--new` | Drops any week under way, keeps the records, and starts Monday on the given or a drawn seed. |
| `--logbook FILE` | Keeps the logbook there, in place of `.tortoise-crossing` in your home folder. |
| `--day DAY` | Practice from that day on. Each try has a score, but there's no week, and the logbook isn't read or written. It can't be used with `--new`. |

The days get busier from Monday to Friday. The same day and seed always bring the same trains and tortoises.

| Key | What it does |
|-|-|
| `1` `2` `3` | Opens or shuts a track's gate. A train makes an emergency stop for an open gate or a tortoise. Once the arrows ahead of it touch the crossing, it can't stop, and the gate is locked. |
| `a` `s` `d` | Changes a track's signal: green for full speed, yellow for a quiet crawl, red for a gentle stop. |
| `z` `x` `c` `v` | Drops lettuce on a strip of grass. It restores the patience of those there, and lures a basking tortoise who is heading for it. You have eight heads a day. |
| `u` | Takes back this try's last control, one step only, without turning back time. It's too late for a head of lettuce that has done any good or lasted its 30 minutes, and it won't reopen a gate while that's locked. |
| Space, `?` | Pauses, or shows the help. The controls work during a pause. |
| Enter, `r` | On a day's report, goes on or tries the day again. On the week's, starts the next seed or plays this one afresh. They do nothing for the first second after Enter brings the week's report up. |
| `q` | Asks whether to quit, on any screen, and stops the clock until you answer. `y` quits, and `n` or Space puts you back where you were. Ctrl-C quits without asking. |

Watch the timeline under the tracks, and shut each gate well before its train is due. If an express is about to pass while tortoises are on another track that's needed soon, yellow usually costs less than the fright would.

If the terminal stops taking output, as on a stalled link, the clock stops within two seconds. When output flows again, the keys that you typed take effect, and the day goes on with no ticks made up. The game can't tell while a buffer on the way is still taking its output, so the day runs on until that's full. That's about seven seconds on a Linux pseudo-terminal, and can be much longer over SSH. A terminal that's only slow plays on, more slowly if it can't keep up.

## The week and the logbook
A day's score is its lost minutes, plus 15 for each tortoise who didn't get across. Try a day as often as you like, and its lowest score stands. Enter on Friday's report finishes the week. The week's report totals the five days, compares that with the seed's record, which is its lowest finished week, and lists the last five seeds that you finished.

The logbook is saved on every hour of the station clock, when a week is finished, at Ctrl-Z, and when you leave by `y`, Ctrl-C, SIGTERM or closing the terminal. A signal saves even if the terminal is frozen. It allows five seconds for that, and a disk that stalls for longer loses that last save, but leaves the logbook whole. A game that's killed comes back at its last save. If a save fails, play goes on with `Not saved` in the top row until one succeeds. If the save on leaving fails, the game says why, and `y` gives status 1.

A missing or empty file is a new logbook. One that can't be read or written, is damaged, isn't a logbook or is in use by another game is refused with status 1 and left as it was, even with `--new`.

If you copy or move another file over the logbook during a game, it's left alone, and saves fail until it's removed or emptied. A copy that's made during a save itself can be missed, so it's safest to quit before you restore a backup.

## What's proved
These hold for any timetable, any tortoises and any use of the controls. src/promises.stet states many of them for a whole tick, in plain numbers.

**Trains**
- No train is ever on the crossing while a tortoise is on its track.
- A train moves once a tick, by its speed, and never slows faster than its brakes allow. It appears out of sight, in the timetable's order, as soon as its time has come and its track is free. It goes only when it's out of sight again.
- A gate refuses to open exactly when a train on its track can't stop short of the crossing and hasn't yet passed.
- A red signal that's shown in time stops a train short of the crossing without its emergency brake, and a yellow one has it cross at a crawl. One that's shown too late still slows it on its way to the crossing. While its signal is red, a train on the crossing slows at every tick until it's down to a crawl, and goes no faster than that until it has passed.
- A train brakes no earlier than it has to, whether for a signal, an open gate or a tortoise.
- An emergency stop runs its course, and the train then stands for 7½ minutes. With the gate shut, the track empty and the signal not red, it then starts, and doesn't stop again. On green it gathers speed up to its top speed.

**Tortoises**
- A tortoise comes at its time, gets onto a track only through an open gate, and crosses in single file.
- It takes each step at its own pace, after 25 minutes more where it basks, unless it's hiding or a shut gate or another tortoise is in its way. This is proved a step at a time. That a whole jam of trains and tortoises clears is only tested.
- It hides for the time that NOTES.md gives, from the most frightening train's speed and distance, and stays where it is meanwhile. More speed or less distance never means a shorter time. A train that's crawling or out of sight frightens nobody. One who has just come notices the trains a tick later.
- It spends patience only while it stands on the grass, out of its shell, ready to step and unable to. It gives up exactly when it has stood so for 50, 70 or 100 minutes, by its age, since it came or last ate.
- Lettuce lasts 30 minutes, and there are eight heads a day. It restores the patience of those on its grass and ends the basking of those heading for it, if they aren't hiding. It hurries nobody.

**Controls**
- Each of the ten control keys asks for the action in the table above, once for each press. The action changes its own gate, signal or lettuce and nothing else, or it's refused and the crossing stays as it was.
- `u` undoes the last control that wasn't refused, once. It changes only that gate, signal or head of lettuce, and never the clock, a train or a tortoise. A new try has nothing to take back. That `u` still knows the last control after a visit to the help is only tested.
- `u` is refused exactly when there's nothing to take back, the head of lettuce is spent or the gate is locked. The crossing then stays as it was.
- A head of lettuce is spent exactly when it restores any patience, ends any basking or runs out. Until then, each tick leaves every tortoise just as it would have without that head.
- A day starts with eight unspent heads, and no control, `u` or tick adds to them. So at most eight do any good. This is proved a step at a time.
- The controls and `u` don't work behind the help or the report. Only a tick moves a train or a tortoise, only the timer brings a tick, and there's none in a pause. No new day starts until this one is over.
- There's no tick once the view is told that a frame has waited 1½ seconds for the terminal. Measuring that wait, and what happens when output flows again, are only tested.
- Finishing a week sets a wait of ten ticks, and Enter and `r` do nothing while any of it is left. That it runs out after a second on the screen is only tested.
- `q` asks whether to quit. The game quits exactly when `y` answers that question, and only `n` or Space takes it down. Ctrl-C and signals are left to the terminal library, and are only tested.
- Asking and then staying changes nothing in the game: not the clock, a gate, a signal, the lettuce, the report, or whether it's running, paused or in the help. That no ticks are made up afterward is only tested.
- These proofs say what happens once the game has heard a key or the timer. That it's listening is only tested: for `q` and its answers on every screen, and for the controls, `u` and the timer whenever the crossing is shown with no question up.

**The report**
- Its lost time is exactly the ticks from when each train was due until it reached the crossing, or until nightfall if it never did.
- It counts every tortoise in the day's plan once, and gives the stars that NOTES.md says. Writing these totals on the screen is only tested.

**The week and the records**
- Each nightfall adds one try, to its own day, and no other tick or control adds or drops one. A day's lowest-scoring try stands, the earlier on a tie.
- A day's row has its standing try's figures and its number of tries, and each total is the sum of its five rows.
- A week is added to the records once, with its seed and total, by Enter on Friday's report. No key, tick or option drops a finished week.
- A seed's record is its lowest finished week, so finishing another never loses a record or makes it worse. A week is compared with the record that its seed had before.
- Writing all this on the screen, and the list of recent seeds with their numbers of weeks, are only tested.

**The logbook**
- The bytes of a saved game read back as the same day, trains, tortoises, controls, tries and records, with the same control for `u` to take back. The game is then paused or in the help, with no question up. Getting those bytes to the disk and back is only tested.
- Only `--new` drops a week that's under way, and `--seed` is refused exactly when it would drop one.
- A tick asks for a save exactly when it brings the clock to an hour. That the save is then made, and the other times for one, are only tested.
- The compiler checks that opening a logbook writes nothing to it, and that the game can't save to one that it refused at the start. Leaving alone a different file that's later moved into its place or copied over it is only tested.

**The news**
- A refused key is news only while pressing it again would be refused for the same reason.
- A train that's standing at a green or yellow signal is news exactly when it won't start on the next tick.

A tick, an action, taking one back or the making of a day never crashes.

## What's only tested
All that's drawn, including the question about quitting, which news is shown, for how long and how it's worded, the keys for pausing and help, that Enter and `r` are heeded on a report, reading the command line, practice, the exit status, putting the terminal back, and the making of each day's timetable and tortoises, including that no timetable makes a train late by itself. Generated runs of keys, pauses, questions and resizes are compared with a plain model, and scripted keepers play whole days to check that skill pays. On generated days, the advice about lettuce is checked by following it, and each page is checked for invisible text in 16 colors and in 256.

Whole sittings are played on a simulated machine, with signals, kills and a full disk. A save is tried with a failing disk and a power cut at each step, and with other games trying to open the logbook meanwhile. A logbook is checked to be refused with each of its bytes changed in turn, and cut short at each. One from before there was a `u` is checked to open. Generated runs of copies, moves, removals and saves check that a save replaces only its own last one.

The game is also played on a simulated terminal that's slow or frozen, with generated stalls and keys, and with a signal after each thing that makes it write. test/frozen_terminal.py freezes a real one, and needs Python 3 and `setsid`.

Drawing, adding up scores and saving aren't proved free of crashes. Their indexes and arithmetic are checked at run time.
