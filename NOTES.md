# Notes

## Open questions about the spec
1. **Should a ditch through a neck always cut off its loop?** Today the river takes the way of least
   drag, which may be through fallen banks instead. It passes by about 5% of short, straight shortcuts
   in a low flood, 9% in a usual one and 17% in a high one, and the help warns of that. Giving ditches
   less drag would make them surer, but the river would then take some that aren't shortcuts.
2. **Should the tenth summer show forecasts?** Today `f` and the panel still show land changing
   country, though no spring follows. The news line and the retiring box warn that only coins count,
   and she can undo. The alternative is to hide both in that summer.
3. **Should a bank that gives way keep the wear that its roots let it build up?** Today its wear drops
   to its soil's strength, so a fall can leave it safer. In valley 7, plant nine cells east and four
   south of town. The bank east of that reads "9 of 11" in summer 2, falls, and then reads "8 of 12".
   The alternative is that a fall never lowers wear.

## Rules that must always hold
1. The river is always one unbroken channel, from the west edge of the map to the east, and it never
   reaches a town.
2. Every dry cell is in exactly one kingdom, and I can't walk from one to the other without wading.
3. I pay duty only on what I carry across, and I always pay it on that. Whatever changes country by
   staying still is free.
4. Goods that I leave stay where I left them, unless the water takes that ground. No crate appears
   or vanishes in any other way, except by my buying or selling it.
5. A bank gives way only for reasons that I can inspect: its bend, its soil and its roots. Roots
   never make it weaker, and the spring does just what its forecast showed.
6. I never owe coins or days, and something that I'm refused costs me nothing.
7. No price or duty differs from the usual one unless I was told so the summer before.
8. The map marks every cell where I have goods, except the one under the looking cursor.

## Other rules that a player would notice
The help page gives the rule for erosion and the days that things take.

- **Floods.** A flood has one of three heights. She isn't told which is coming, but can preview each.
- **The channel.** After a flood the river takes the way across the wet ground with the least drag:
  1 for each bank that gave way, 12 for each cell of its old bed and 13 for each ditch. So it swings
  out into fallen banks, even if that passes by a ditch through a neck. Where no bank falls, it takes
  a ditch only as a shortcut. A ditch in a bank that gives way counts as a fallen bank.
- **Land that's shut in.** The channel can meet itself at a corner, and so shut in some dry land. She
  has to wade to it. It's in the kingdom that it meets at that corner, so there's no duty from there.
- **Washed ground.** Goods are lost on any ground that the flood covers, even if the channel settles
  elsewhere. Every ditch fills, joined to the river or not, and stays a ditch until the river takes it.
- **Banks.** A bank is a dry cell that meets the channel at a side or a corner. It gives way only in
  a flood that adds to its wear, and the inside of a bend can mend. One that gave way stays fully
  worn, with wear equal to its soil's strength: 5 for sand, 8 for loam and 12 for clay. Ground that's
  no longer a bank loses its wear, and an old bed becomes sand.
- **Bends.** The river's swing at a cell of the channel is the way that it came in the three steps up
  to that cell, less the way that it goes in the next three, in columns and rows. Off the map it runs
  due east. Each cell pushes on its banks with the swing of the cell before it. A bank at its side
  takes the part of that swing that points at it. A bank at its corner takes three quarters of both
  parts together, rounded toward 0, and only if the two cells between them are dry. A bank's bend is
  the hardest push on it, kept between -2 and 4.
- **Willows** add 4, then 6, then 8 to their own cell's strength as they grow, and half of that to
  the four cells beside it. They cost no coins, can't be dug up, and are lost if their bank gives way.
  A bank beside a lost willow keeps its wear, and so may read "9 of 8" until the next flood.
- **Digging** takes 4 days in sand, 7 in loam and 11 in clay. Rock can't be dug or planted, and she
  can't dig under her goods. As she digs, she's told which floods would now leave the channel in that
  cell, or in the tenth summer that she'll retire first.
- **Wading.** She stays in the kingdom that she left until she lands in the other. If she can't pay
  the duty she can't land, but she can turn back. Duty is due even on a kingdom's own goods.
- **Camping.** If she winters on ground that changes country, she and her pack change country free of
  duty. If the water takes her camp, or she winters in the river, she loses her pack and starts the
  summer in the town of the kingdom that she was in. Unused days are lost.
- **Markets.** A town sells only its own two goods, and buys them back into stock at the same price.
  Each summer starts with 40 crates each of wool and salt, and 12 each of amber and silk. Trading and
  storing take no days. A store holds any number of crates, and her pack ten.
- **Stores on the map.** A store shows as `[]`, as `@]` while she stands on it, and otherwise as `!!`
  under a flood that would take it. It covers any letters of a town's name there until it's emptied.
  A dialog hides the part of the map behind it, marks included, while it's open.
- **Warnings.** A bare bank looks crumbling if a usual flood would take it. Under a forecast, a store
  that would change country has the color of `$$`. A line of the camp box is red if she'd swim or lose
  a crate.
- **Decrees.** From the second summer, a decree changes one good's price abroad, its duty or both,
  for that summer only. It's proclaimed the summer before, in the name of the kingdom that imports the
  good. A craze raises both, and is proclaimed with both figures. A crackdown doubles the duty, and a
  glut takes a third off the price, to the nearest coin. Each starts from the usual figures, and a
  changed duty is charged on both banks.
- **Keys.** Esc leaves the help, the looking cursor or a box that she opened, however soon another
  key follows. Alt and a letter count as Esc and that letter. While she looks, `?` and `q` do nothing.
- **The end.** A game lasts ten summers, and is scored by her purse. There's no spring after the
  tenth, and unsold goods count for nothing.
