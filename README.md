# Tortoise Crossing

This is a terminal game about keeping the crossing where tortoises go over three railroad tracks. Your job is to get the tortoises across before they give up waiting, and to keep the trains on time. Nobody gets hurt, and nobody can hurry. A fast train frightens tortoises into their shells, and one who is hiding on a track holds up the next express.

A day takes four minutes, and five days make a week. A number called the seed decides a week's trains and tortoises, and each seed has a record to beat.

## Playing a day
You need a UTF-8 terminal of at least 80 by 24. These commands start a practice day, which leaves any saved week alone:

    stet build
    tmp/main --day monday --seed 7

The help comes first. Press Space to start the clock, which runs from 08:00 to 18:00. Space also pauses and goes on again, and the controls work in a pause, so take your time over these steps.

1. At 08:00, press `1`, `2` and `3` to open the gates. Two tortoises soon set out from the bottom.
2. The timeline under the tracks shows the trains that are coming, at a column for each minute. The first is an express on track 3, so at 08:20, press `3` to shut its gate.
3. At 08:32, the news below the timeline says `Gladys is basking on track 1. Lettuce would help: [z]`. Press `z` to lure her off the rails.
4. At 08:40, the express is passing, and the other tortoise is hiding two tracks away. At 08:50, press `3` to open the gate again.
5. At 08:58, press `2` to shut the gate for the local train, and `s` to turn its signal yellow. It loses about a minute, but crawls past quietly.

Go on in that way, and shut each gate well before its train is due. If an express is about to pass while tortoises are on another track that's needed soon, yellow usually costs less than the fright would.

| Key | What it does |
|-|-|
| `1` `2` `3` | Each opens or shuts a track's gate. A train makes an emergency stop for an open gate or a tortoise on its track. Once the arrows ahead of it touch the crossing, it can't stop, and the gate is locked. |
| `a` `s` `d` | Each changes a track's signal. Green is full speed, yellow is a quiet crawl, and red is a gentle stop. |
| `z` `x` `c` `v` | Each drops lettuce on a strip of grass. It restores the patience of those there, and lures a basking tortoise who is heading for it. You have eight heads a day. |
| `u` | This takes back this try's last control, one step only, without turning back time. It's too late for lettuce that has done any good or lasted its 30 minutes, and it won't reopen a gate while that's locked. |
| Space, `?` | Space pauses, and `?` shows the help. |
| Enter, `r` | On a day's report, Enter goes on to the next day, and `r` tries this one again. |
| `q` | This asks whether to quit, on any screen, and stops the clock until you answer. `y` quits, and `n` or Space puts you back where you were. Ctrl-C quits without asking. |

## Scores and weeks
Nightfall brings the day's report. Your score is the trains' lost minutes, plus 15 for each tortoise who gave up or was stranded on the way, so lower is better. Up to 20 earns five stars, 60 four, 120 three and 240 two.

Run `tmp/main` with no options to play a week, whose days get busier from Monday to Friday. Try a day as often as you like, and its lowest score stands. Enter on Friday's report finishes the week. The week's report totals the five days, compares that with the seed's record, and lists the last five seeds that you finished. After a second, Enter starts the next seed, or `r` plays this one afresh.

You can quit at any time. `tmp/main` then brings you back to the same report, the help or the paused day.

| Option | What it does |
|-|-|
| `--seed N` | This resumes that seed's week if it's under way, and starts it if none is. If another is, it refuses with status 2. Without it, a new game draws a seed. |
| `--new` | This drops any week that's under way, keeps the records, and starts on Monday. |
| `--logbook FILE` | This saves the game in FILE, in place of `.tortoise-crossing` in your home folder. |
| `--day DAY` | This starts practice from that day on. Each try has a score, but there's no week, and the logbook isn't read or written. It can't be used with `--new`. |

## Saving, and its limits
The game is saved in a file called the logbook. That happens on every hour of the station clock, when a week is finished, at Ctrl-Z, and when you leave by `y`, Ctrl-C, SIGTERM or closing the terminal. A game that's killed comes back at its last save.

- If a save fails, play goes on with `Not saved` in the top row until one succeeds. If the save on leaving fails, the game says why, and `y` gives status 1 in place of 0.
- A signal allows five seconds for its save. A disk that stalls for longer loses that save, but leaves the logbook whole.
- A missing or empty file is a new logbook. One that can't be read or written, is damaged, isn't a logbook or is in use by another game is refused with status 1 and left as it was, even with `--new`.
- If you copy or move another file over the logbook during a game, it's left alone, and saves fail until it's removed or emptied. A copy that's made during a save itself can be missed, so it's safest to quit before you restore a backup.

## Stalled links
If the terminal stops taking output, the clock stops within two seconds, and a signal still saves. When output flows again, the keys that you typed take effect, and no ticks are made up. The game can't tell while a buffer on the way is still taking its output, so the day runs on until that's full. That takes about seven seconds on a Linux pseudo-terminal, and can take much longer over SSH. A terminal that's only slow plays on, more slowly if it can't keep up.

## What's proved
`stet prove` shows that these hold for any timetable, any tortoises and any use of the controls. A tick is a quarter of a minute on the station clock.

**Trains**
- No train is ever on the crossing while a tortoise is on its track.
- A gate refuses to open exactly when a train on its track can't stop short of the crossing and hasn't yet passed.
- A train never jumps, slows faster than its brakes allow, or brakes earlier than it has to. It comes and goes out of sight, in the timetable's order, and comes as soon as it's time and its track is free.
- A red signal that's shown in time stops a train gently, and a yellow one has it cross at a crawl. One that's shown too late still slows it, and a train that overruns a red one slows to a crawl and goes no faster until it has passed or the signal changes.
- An emergency stop runs its course, and the train then stands for 7½ minutes. With the gate shut, the track empty and the signal not red, it then starts, and doesn't stop again.

**Tortoises**
- A tortoise comes at its time, gets onto a track only through an open gate, and crosses in single file.
- It takes each step at its own pace, after 25 minutes more where it basks, unless it's hiding or something is in its way.
- It hides for the time that NOTES.md gives, and stays where it is meanwhile. A faster or nearer train never frightens it less, and one that's crawling or out of sight frightens nobody.
- It gives up exactly when it has been held up on the grass, out of its shell, for 50, 70 or 100 minutes, by its age, since it came or last ate.
- Lettuce lasts 30 minutes. It restores the patience of those on its grass and ends the basking of those heading for it, if they aren't hiding. It hurries nobody.

**Controls**
- Once the game hears a control's key, it changes that gate, signal or lettuce and nothing else, or refuses and leaves the crossing as it was. The controls and `u` don't work behind the help or a report.
- `u` undoes this try's last control that wasn't refused, once, and changes nothing else. It's refused exactly when there's nothing to take back, the lettuce is spent or the gate is locked.
- Lettuce that can still be taken back has made no difference to any tortoise. No control, `u` or tick adds to the day's eight heads.
- Only the timer brings a tick. There's none in a pause, or once the game is told that a frame has waited 1½ seconds for the terminal. No new day starts until this one is over.
- Finishing a week sets a wait of ten beats of the timer, and Enter and `r` do nothing while any of it is left.
- `q` asks whether to quit. Of the game's own keys, only `y` in answer quits, and only `n` or Space takes the question down. Asking and then staying changes nothing in the game.

**Scores**
- A report's lost time is exactly the ticks from when each train was due until it reached the crossing, or until nightfall if it never did. The report counts every tortoise once, and its score and stars are as given above.
- Each nightfall adds one try to its own day. The lowest-scoring try stands, the earlier on a tie, and each of the week's totals is the sum of its five days.
- A week is added to the records once, by Enter on Friday's report, and no key, tick or option drops it.
- A seed's record is its lowest finished week, so it's never lost or made worse. A week is compared with the record that its seed had before.

**Saving and the news**
- The bytes of a saved game read back as the same game, except that a running day is paused.
- A tick asks for a save exactly when it brings the clock to an hour.
- Only `--new` drops a week that's under way, and `--seed` is refused exactly when it would drop one.
- Opening a logbook writes nothing to it, and the game can't save to one that it refused at the start.
- A refused key is news only while it would be refused again for the same reason. A train that's standing at a green or yellow signal is news exactly when it won't start on the next tick.

A tick, a control, taking one back or the making of a day never crashes.

## What's only tested
`stet test --scripts` checks the rest. It needs Python 3 and `setsid`.

- **Whole days.** The proofs go a step at a time. Scripted keepers check that a whole jam clears, that at most eight heads of lettuce do any good, and that skill pays. Other tests cover the making of each day, and that no timetable makes a train late by itself.
- **The screen.** Tests read back what's drawn, including the reports' figures, the recent seeds and the question about quitting. They check which news is shown, for how long and in what words, follow its advice about lettuce, and look for invisible text in 16 colors and in 256.
- **Keys and timers.** The proofs start once a key or the timer has been heard. Generated runs against a plain model check that the game is listening, that pausing and the help work, that `u` remembers its control after the help, and that no ticks are made up. Other tests check that Enter and `r` are heeded on a report, and that the week's wait ends after a second.
- **Starting and leaving.** Whole sittings on a simulated machine cover the command line, practice, Ctrl-C, signals, kills, the exit status and putting the terminal back.
- **The disk.** Tests check that each save is made when it should be, reaches the disk, and leaves alone a file that was put in the logbook's place. They try a full or failing disk, a power cut at each step of a save, rival games, damaged logbooks and those of earlier releases.
- **Stalled links.** Tests on slow and frozen terminals, simulated and real, check that a stall is noticed, that a signal saves, and what happens when output flows again.

Drawing, adding up scores and saving aren't proved free of crashes. Their indexes and arithmetic are checked at run time.
