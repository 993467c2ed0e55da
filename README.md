# Let the River Carry It

This is a trading game for the terminal. The kingdoms of Quibble and Cavil draw their border down the
middle of a river, and charge duty on everything that's carried across. You're a peddler with 30 coins
and ten summers. Leave your goods inside a loop of the river, see that the spring flood cuts its neck,
and they've changed country by staying still, which is duty free.

## Building it
You need the Stet toolchain, and a UTF-8 terminal of at least 80 by 24. The game looks best in color.

    stet build
    tmp/main 7      # Plays valley 7, which has the same floods and decrees each time.
    tmp/main        # Lists your valleys, or starts one at random if you have none.

## Playing
Each summer gives you a hundred days to walk, dig ditches and plant willows. Each town sells two goods
cheaply, and pays well for the other town's two. From the second summer on, a decree changes one
good's price or duty, and you're told of it a summer ahead.

When you camp, a low, a usual or a high flood washes away the weakest banks, and the river finds a new
channel. You can see beforehand what each flood would do, but a spring can't be undone. The tenth
summer still shows those forecasts, though you retire before its flood.

| Key | What it does |
|-|-|
| arrows, or `h` `j` `k` `l` | Walk, or wade. |
| `g` | Go to your side's town in one move, for the days of the quickest way. With goods in your pack, that way keeps out of the other kingdom. |
| Enter | Buy and sell in town. Anywhere else, store goods or take them back. |
| `d`, `p` | Dig a ditch, or plant a willow, where you stand. |
| `x` | Look at any cell, and sketch ditches and willows to see what they'd do. |
| `f` | Show what each flood would do. |
| `u` | Undo a move of this summer's. |
| `w` | Camp where you stand until spring, or retire in the tenth summer. |
| `?` | Explain the game. |
| `q` | Quit, or start over, which discards this game and leaves your best alone. |

Try this first trade, in a new game in valley 7.

1. Press Enter to leave the help, and buy all the wool that you can (Enter `t` Enter).
2. Walk five cells west and eight south, to the neck of a loop.
3. Dig three cells eastward (`d` `l` `d` `l` `d`), and step into the loop (`j` `j` `h`).
4. Camp (`w` `y`), and watch the flood. You wake in Cavil.
5. Go to town (`g`), and sell the wool (Enter `s` Enter) for 100 coins. Carrying it over would have
   cost 60 in duty.

When you retire, a first purse or a larger one becomes your best in that valley. Then `r` plays the
valley again, and `v` goes on to the next one, or to your game there.

## Your games
Each valley keeps one game under way and your best purse, in a file such as `valley-7.kept`, beside an
empty `valley-7.lock`. They're in the folder that RIVER_HOME names, or if that's unset or empty, in
`~/.let-the-river-carry-it`. To come back, give the valley's number or choose it from the list.

Quitting, Ctrl-C, Ctrl-Z and closing the terminal all save your moves first, though after a closed
terminal or a signal to stop, the disk gets only 30 seconds. A program that's killed outright loses at
most the moves of the last second that it ran, if the disk keeps up, and never spoils what was kept.
If saving fails, play goes on, and the screen says "This game isn't being saved" until a save succeeds.

A valley that's open in another copy of the program is refused until that copy leaves it or is killed.
A valley whose file is cut short or altered is refused too. Put back a good copy, or remove the file to
start afresh, which gives up your best there.

## What's proved
`stet prove` proves these of the game's rules. That each key makes the right move, and that the screen
shows the result, is only tested.

- **The river** is one unbroken channel from west to east after every flood. It never forks or runs
  alongside itself, though it may meet itself at a corner, and no flood wets a town.
- **The border** puts every dry cell in exactly one kingdom, even land that the channel shuts in. Dry
  cells that meet are in the same one, and each town stays in its own. Looking downstream, Quibble is
  on the left and Cavil is on the right.
- **Duty** is charged only on a step that lands you in the other kingdom, and is exactly the duty on
  your pack. A spring costs nothing, whatever changes country.
- **A move** is refused just when the rules say, and then changes nothing. Otherwise it costs exactly
  its days or its price, and changes only what it's about. Undo gives back the game as it was. Trading
  and storing are proved a crate at a time, so that `t` and `s` move all that they can is only tested.
- **A trip to town** takes the quickest way that's open to you, and costs just the days that you're
  told. It's refused just when you're in town or short of days.
- **A bank** has the bend and roots that NOTES.md describes. Those, its soil, its wear and the flood's
  height decide whether it gives way, and how worn it's left. A willow never makes the next flood take
  a cell that it would have spared. A later flood may, since a bank that held can lead the river
  elsewhere.
- **A flood** washes over just the old bed, the ditches and the banks that give way. It takes the
  crates on that ground, and your pack if you camp there, and no others. It does what was worked out
  for the map's marks, the side panel's words and the camp box's counts.
- **Each new summer** has a hundred days and full stalls. Prices and duties are the usual ones, except
  for the good in last summer's decree, which has the figures that were proclaimed.
- **Your best** becomes the larger of your best and your purse as you retire. Moves, undo, winters,
  starting over and coming back leave it alone.
- **If a kept summer opens again,** the game and all that you could undo are as they were saved, and
  taking it up doesn't change when it was last played. Once a flood shows, the game that's to be saved
  is the summer after it.
- **The warning** that the game isn't being saved is on for a flood or an ending, unless word has come
  that the game is saved. It's on for the quit box unless a save has just read the file, and found
  there what it was given to keep.
- **A file** is changed only by a save, or to make the folder and a lock. A save reads the file first,
  and replaces or removes it only if it recognizes what's there. An untouched file is never read as
  anything but what was written.

It isn't proved that a save is given your latest game and your best, that it recognizes just what this
copy opened or wrote, that one ever succeeds, or that what it kept will open again.

## What's only tested
`stet test --scripts` runs the tests, which cover the rest.

- **The screen** is read back after keys are typed. That covers what each key does, the list and its
  order, sketches, the marks on stores and crumbling banks, the panel's figures, and the wording of
  messages and proclamations. Forecasts, and what you're told as you dig, are read off the screen in
  real valleys and compared with the spring that follows.
- **The river** is tested to move, and to take the way of least drag. That isn't always your ditch,
  even through a neck.
- **The figures** are tested for soils, floods, drag, prices and decrees, and so is the fact that the
  river pays much better than carrying does.
- **Saving** is tested by quitting, interrupting, suspending, hanging up on and killing the program,
  on a quick disk and a slow one. Other tests run two copies, remove, cut and replace the file, and
  fail the disk or cut the power. A damaged file is tried at every length, and with each byte changed.

## What's checked as it runs
The program checks that a new valley's first river is a channel. It draws valleys until one has a long
enough river, and that search isn't proved to end. It checks that a kept game matches its checksum, is
this valley's and has only moves that the rules allow. It also checks that there's no winter after the
tenth summer, that coins and days never go below zero or overflow, and that it touches no file outside
its folder.
