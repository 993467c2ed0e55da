# Let the River Carry It

A game for the terminal. The kingdoms of Quibble and Cavil draw their border down the middle of a
river, and charge duty on everything that's carried across. You're a peddler with 30 coins and ten
summers. Leave your goods inside a loop of the river, see that the spring flood cuts its neck, and
they've changed country by staying still, which is duty free.

    stet build
    tmp/main        # a valley chosen at random
    tmp/main 7      # valley number 7, with the same floods and decrees each time

It needs a UTF-8 terminal of at least 80 by 24, and looks best in color. A game isn't saved.

| Key | What it does |
|-|-|
| arrows, or `h` `j` `k` `l` | Walk, or wade |
| Enter | Buy and sell in town. Anywhere else, store goods or take them back |
| `d`, `p` | Dig a ditch, or plant a willow, where you stand |
| `x` | Look at any cell, and sketch ditches and willows to see what they'd do |
| `f` | Show what a low, a usual or a high flood would do |
| `u` | Undo a move of this summer's |
| `w` | Camp where you stand until spring |
| `?`, `q` | Explain the game, or quit |

**A first trade,** in valley 7. Press Enter to leave the help. Buy all the wool that you can (Enter,
`t`, Enter). Walk five cells west and eight south, to the neck of a loop. Dig three cells eastward
(`d` `l` `d` `l` `d`), step into the loop (`j` `j` `h`) and camp (`w` `y`). You wake in Cavil, whose
town pays 100 coins for the wool. Carrying it over would have cost 60 in duty.

## What's proved
- **The river** is always one unbroken channel from the west edge to the east, which never forks or
  runs alongside itself, and every flood finds such a channel. It may meet itself at a corner. No
  flood ever wets a town, and each town stays in its own kingdom.
- **The border.** Every dry cell is in exactly one kingdom. Two dry cells that meet at a side or a
  corner are in the same one. Looking downstream, the left bank is always Quibble and the right is
  Cavil. All of that includes land that the channel shuts in.
- **Duty.** A step costs coins only when it lands you in the other kingdom, and then it costs exactly
  the duty on your pack. A spring costs none, whatever changes country.
- **Moves.** Walking, digging, planting, buying, selling, storing and taking are each refused just
  when the rules say, and a refusal changes nothing. Otherwise each costs exactly its days or its
  price, and changes nothing that it isn't about. Undo gives back the game as it was before a move.
- **Crates.** Buying, selling, storing and taking move exactly one crate. A town's stock goes down by
  what you buy, and up by what you sell back. A spring takes the crates on the ground that it washes
  over, and your pack if you camp there or in the river. It takes no others.
- **Banks.** A bank's bend and roots are measured as NOTES.md says, and a straight reach has no bend.
  Whether it gives way, and how its wear builds up, follow from its bend, soil, roots and wear and
  the flood's height. A flood washes over the old bed, the ditches and the banks that give way, and
  nothing else. Planting a willow never makes the next flood take a cell that it would have spared.
  A later flood may, since a bank that held can lead the river elsewhere.
- **Forecasts.** For each height of flood, the mark that's chosen for each cell of the map, the side
  panel's words for its fate, and the camp box's counts of crates that change country, stay or are
  lost are all true of the summer that follows such a flood. These proofs stop before anything is
  drawn.
- **A winter** leads to the next summer, with a hundred days and full stalls.
- **Prices and duties** are the usual ones in the first summer. After that they're set by the previous
  summer's decree alone, which changes only its own good. Nothing that you do changes them.

## What's only tested
- That a forecast reaches the screen: each mark on its cell, each line beside the right flood, and
  the wording of the camp box and of the spring's news. The tests read them off the screen in real
  valleys, and then winter to compare.
- That the panel shows a bank's true figures, and which banks look crumbling.
- The figures for each soil's strength, each flood's height and each water's drag.
- That the river moves at all, and takes the way of least drag. That isn't always your ditch, even
  through a neck.
- That what you're told as you dig comes true.
- The usual prices, what each decree does to them, and that its proclamation tells you all of that.
- That the river pays much better than carrying does.
- The rest of the screen, sketches, and what each key does. That includes marking every store on the
  map.

## What's checked as it runs
- That a new valley's first river is a channel. Valleys are drawn until one has a long enough river,
  and that search isn't proved to end.
- That there's no winter after the tenth summer.
- Coins and days can't go below zero or overflow, by their types, where that isn't proved.
