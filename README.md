# Let the River Carry It

A game for the terminal. The kingdoms of Quibble and Cavil draw their border down the middle of a
river, and charge duty on everything that's carried across. You're a peddler with 30 coins and ten
summers. Leave your goods inside a loop of the river, see that the spring flood cuts its neck, and
they've changed country by staying still, which is duty free.

    stet build
    tmp/main        # a valley chosen at random
    tmp/main 7      # valley number 7, with the same floods and decrees each time

It needs a UTF-8 terminal of at least 80 by 24, and looks best in color. A game isn't saved.

| Key | What it does |
|-|-|
| arrows, or `h` `j` `k` `l` | Walk, or wade |
| Enter | Buy and sell in town. Anywhere else, store goods or take them back |
| `d`, `p` | Dig a ditch, or plant a willow, where you stand |
| `x` | Look at any cell, and sketch ditches and willows to see what they'd do |
| `f` | Show what a low, a usual or a high flood would do |
| `u` | Undo a move of this summer's |
| `w` | Camp where you stand until spring |
| `?`, `q` | Explain the game, or quit |

**A first trade,** in valley 7. Press Enter to leave the help. Buy all the wool that you can (Enter,
`t`, Enter). Walk five cells west and eight south, to the neck of a loop. Dig three cells eastward
(`d` `l` `d` `l` `d`), step into the loop (`j` `j` `h`) and camp (`w` `y`). You wake in Cavil, whose
town pays 100 coins for the wool. Carrying it over would have cost 60 in duty.

## What's proved
- The river is always one unbroken channel from the west edge to the east, which never forks or runs
  alongside itself, and every flood finds such a channel. A new valley's first river is checked as
  it's made.
- Every dry cell is in exactly one kingdom, and two dry cells side by side are in the same one.
- A step costs coins only when it lands you in the other kingdom, and then it costs exactly the duty
  on your pack. A spring costs none, whatever changes country.
- Buying, selling, storing and taking move exactly one crate. Walking, digging and planting move
  none. A spring takes the crates on the ground that it washes over, and no others.
- A flood washes over the old bed, the ditches and the banks that give way, and nothing else.
  Whether a bank gives way follows from its bend, soil, roots and wear and the flood's height. More
  roots never bring down a bank that would have held.
- Prices and duties are the usual ones in the first summer. After that they're set by the previous
  summer's decree alone, and nothing that you do during a summer changes them.
- A move that's refused changes nothing.

## What's only tested
- How a bank's bend and roots are measured, and how its wear builds up.
- That the river takes the right one of the ways open to it, such as a ditch that's a shortcut.
- That it never reaches the towns.
- The usual prices, what each decree does to them, and that its proclamation tells you all of that.
- That the river pays much better than carrying does.
- The screen, the keys and undo. That includes marking every store on the map, and showing you the
  right forecast: it's drawn from the same function that the spring is proved to follow.

Coins and days can't go below zero, by their types, which are checked at run time where that isn't
proved.
