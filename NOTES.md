# Notes

## Open questions about the spec
None.

## Rules that must always hold
1. The river is always one unbroken channel, from the west edge of the map to the east, and it never
   reaches a town.
2. Every dry cell is in exactly one kingdom, and I can't walk from one to the other without wading.
3. I pay duty only on what I carry across, and I always pay it on that. Whatever changes country by
   staying still is free.
4. Goods that I leave stay where I left them, unless the water takes that ground. No crate appears
   or vanishes in any other way, except by my buying or selling it.
5. A bank gives way only for reasons that I can inspect: its bend, its soil and its roots. Roots
   never make it weaker, and the spring does just what its forecast showed.
6. I never owe coins or days, and something that I'm refused costs me nothing.
7. The price and duty in a proclamation are the ones that I find next summer, and no other price or
   duty differs from the usual one.
8. The map marks every cell where I have goods, unless the looking cursor or an open box covers it.
9. `g` either takes me to my own side's town, for just the days that its message gives, or changes
   nothing.
10. A game that I come back to goes on exactly as if I'd never left. So leaving never lets me take back
    a spring that I've seen, unless I was told that the game isn't being saved.
11. My best purse in a valley is one that I retired with there, and it never goes down.
12. If the quit box says that my game is kept, and nothing else touches its folder after that, quitting
    and coming back gives me that game and my best, unless the disk fails.
13. Whatever is cut short or altered is never played or written over, and the program writes nowhere
    but in its own folder. There's one limit: a file that's replaced between a save's look at it and
    that save's write is written over.
14. The list has first the valley whose game or best I changed last, and so on down. So a visit in
    which I only look never changes its order, even if I read the spring's news or the file is
    written again.

## Other rules that a player would notice
The help page gives the rule for erosion and the days that things take.

- **Floods.** She isn't told which of the three heights is coming.
- **The channel.** After a flood the river takes the way across the wet ground with the least drag:
  1 for each bank that gave way, 12 for each cell of its old bed and 13 for each ditch. So it swings
  out into fallen banks, even if that passes by a ditch through a neck. Where no bank falls, it takes
  a ditch only as a shortcut. A ditch in a bank that gives way counts as a fallen bank.
- **Land that's shut in.** The channel can meet itself at a corner, and so shut in some dry land. She
  has to wade to it. It's in the kingdom that it meets at that corner, so there's no duty from there.
- **Washed ground.** Goods are lost on any ground that the flood covers, even if the channel settles
  elsewhere. Every ditch fills, joined to the river or not, and stays a ditch until the river takes it.
- **Banks.** A bank is a dry cell that meets the channel at a side or a corner. It gives way only in
  a flood that adds to its wear, and the inside of a bend can mend. One that gave way is left with
  wear equal to its soil's strength, whatever its roots: 5 for sand, 8 for loam and 12 for clay.
  Ground that's no longer a bank loses its wear, and an old bed becomes sand.
- **Bends.** The river's swing at a cell of the channel is the way that it came in the three steps up
  to that cell, less the way that it goes in the next three, in columns and rows. Off the map it runs
  due east. Each cell pushes on its banks with the swing of the cell before it. A bank at its side
  takes the part of that swing that points at it. A bank at its corner takes three quarters of both
  parts together, rounded toward 0, and only if the two cells between them are dry. A bank's bend is
  the hardest push on it, kept between -2 and 4.
- **Willows** add 4, then 6, then 8 to their own cell's strength as they grow, and half of that to
  the four cells beside it. They cost no coins, can't be dug up, and are lost if their bank gives way.
- **Digging** takes 4 days in sand, 7 in loam and 11 in clay. Rock can't be dug or planted, and she
  can't dig under her goods. As she digs, she's told which floods would now leave the channel in that
  cell, or in the tenth summer that she'll retire first.
- **Wading.** She stays in the kingdom that she left until she lands in the other. If she can't pay
  the duty she can't land, but she can turn back. Duty is due even on a kingdom's own goods.
- **Camping.** If she winters on ground that changes country, she and her pack change country free of
  duty. If the water takes her camp, or she winters in the river, she starts the summer in the town
  of the kingdom that she was in. Unused days are lost.
- **Markets.** A town sells only its own two goods, and buys them back into stock at the same price.
  Each summer starts with 40 crates each of wool and salt, and 12 each of amber and silk. Trading and
  storing take no days. A store holds any number of crates, and her pack ten.
- **Stores on the map.** A store shows as `[]`, as `@]` while she stands on it, and otherwise as `!!`
  under a flood that would take it. It covers any letters of a town's name there until it's emptied.
- **Warnings.** A bare bank looks crumbling if a usual flood would take it. Under a forecast, a store
  that would change country has the color of `$$`. A line of the camp box is red if she'd swim or lose
  a crate.
- **Decrees.** A decree lasts one summer. It's proclaimed in the name of the kingdom that imports the
  good, with no word of rising or falling. A craze raises the price abroad and the duty, a crackdown
  doubles the duty, and a glut takes a third off the price abroad, to the nearest coin. Each starts
  from the usual figures, and a changed duty is charged on both banks.
- **Keys.** Esc leaves the help, the looking cursor or a box that she opened, even if another key
  follows at once. The exceptions are `O` and `[`: terminals begin other keys with Esc and one of
  those, so Esc is then ignored. Alt and any other letter count as Esc and that letter. While she
  looks, `?` and `q` do nothing.
- **The end.** A game is scored by her purse, and unsold goods count for nothing.
- **A game under way** begins with her first step, trade, ditch, willow or camp, and lasts until she
  retires or starts over, even if she undoes every move. Looking and refused moves don't begin one.
  A valley with no game and no best purse isn't kept or listed.
- **Coming back.** She comes back walking, whatever was open. If she left during the flood, she's in
  the next summer, and the spring's news greets her, just once. A valley with no game under way opens
  with the help, except after `r` and `v`.
- **In the list,** up and down (or `k` and `j`) choose, Enter plays, `n` starts a valley that's not
  listed, and `q` quits.
- **A valley is open** in a copy of the program from the moment that it's shown, before any move,
  until that copy ends or goes on to the next valley. The list holds none open.
- **A file that can't be read** includes one that she may not read, and one that was another valley's.
  The list says "can't be read", and places it by when it was last changed.
- **A valley that's refused** ends the program with 1 if she gave its number, and the message names any
  file that can't be read. From the list or by `v`, she's told on the screen and stays where she is.
- **Saving.** The valley's file is looked at with each save, in the quit box, and as she leaves the
  valley in any way, even if she has made no move. One that has been removed is then written again.
  A save fails if there's no folder to use, or if the file is no longer the one that this copy last
  read or wrote, as when another copy played there while this one had no folder. One that fails is
  tried again several times a second, and as she leaves the valley. It doesn't stop Ctrl-Z, and the
  warning shows after `fg`. After a signal to stop, the program ends as soon as it has saved.
