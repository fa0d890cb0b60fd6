# Notes

## Open questions about the spec
- **What is "an occupied crossing"?** It's read track by track: a train halts for a tortoise on its own track, and runs past those on the others. Otherwise no train could frighten them.
- **What if a gate is already open when a train nears?** The train brakes as it would for a tortoise, since one could step out at any moment. Gates never shut by themselves.
- **What does lettuce do?** Tortoises can't hurry, and hiding time depends only on the train, so lettuce changes neither. It restores patience, and lures a basking tortoise off the rails.
- **When is a train late?** For every tick after its timetabled time, until its nose reaches the crossing.

## Rules that must always hold
1. No train is ever on the crossing while a tortoise is on its track. It starts braking early enough, and never stops harder than its brakes allow.
2. A gate refuses to open exactly when a train on its track can no longer stop and hasn't yet passed. A tortoise steps onto a track only through an open gate.
3. Hiding time is decided by the train's speed and distance alone. A faster or nearer train never frightens less, and a hiding tortoise doesn't move.
4. Every tick that a train is late is charged once, and no other tick is charged.
5. The report accounts for every tortoise once, and none gives up before its patience has run out.
