# Tortoise Crossing

A terminal game. You keep the crossing where tortoises go over three railroad tracks, and neither they nor the trains can hurry. A fast train frightens tortoises into their shells, and one who is hiding on a track holds up the next express. A day takes four minutes, and ends with a report of the trains' lost minutes and the tortoises who gave up waiting.

## Running it
It needs a UTF-8 terminal of at least 80 by 24.

    stet build
    tmp/main
    tmp/main --day friday --seed 7

The days get busier from Monday to Friday. The same day and seed always bring the same trains and tortoises.

| Key | What it does |
|-|-|
| `1` `2` `3` | Opens or shuts a track's gate. A train makes an emergency stop for an open gate or a tortoise. Once the arrows ahead of it touch the crossing, it can't stop, and the gate is locked. |
| `a` `s` `d` | Changes a track's signal: green for full speed, yellow for a quiet crawl, red for a gentle stop. |
| `z` `x` `c` `v` | Drops lettuce on a strip of grass. It restores the patience of those there, and lures a basking tortoise who is heading for it. You have eight heads a day. |
| Space, `?` | Pauses, or shows the help. The controls work during a pause. |
| `q` | Quits. While the clock is running, it takes two presses. |

Watch the timeline under the tracks, and shut each gate well before its train is due. If an express is about to pass while tortoises are on another track that's needed soon, yellow usually costs less than the fright would.

## What's proved
- No train is ever on the crossing while a tortoise is on its track. A train never jumps, or slows faster than its brakes allow.
- A gate refuses to open exactly when a train on its track can't stop short of the crossing and hasn't yet passed. A tortoise gets onto a track only through an open gate.
- A red signal that's shown in time stops a train without its emergency brake. Getting the signal from its key to the train is only tested.
- A tortoise hides for as long as the most frightening train's speed and distance call for, and stays where it is meanwhile. More speed or less distance never means a shorter time, and a crawling train frightens nobody. Measuring the distance is only tested.
- The report's lost time is exactly the ticks from when each train was due until it reached the crossing, or until nightfall if it never did. Writing that as minutes is only tested.
- The report counts every tortoise once. A tortoise gives up only on the grass, and only when its patience has run out.
- A tick of the crossing never crashes.

## What's only tested
That trains and tortoises get going again, the yellow signal, lettuce, basking, single file, the timetables, the stars, and all of the screen and keys. Scripted keepers play whole days to check that skill pays.
