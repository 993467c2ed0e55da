# Let the River Carry It

A game for the terminal. The kingdoms of Quibble and Cavil draw their border down the middle of a
river, and charge duty on everything that's carried across. You're a peddler with 30 coins and ten
summers. Leave your goods inside a loop of the river, see that the spring flood cuts its neck, and
they've changed country by staying still, which is duty free.

    stet build
    tmp/main        # the list of your valleys, or one chosen at random if you have none
    tmp/main 7      # valley number 7, with the same floods and decrees each time

It needs a UTF-8 terminal of at least 80 by 24, and looks best in color.

| Key | What it does |
|-|-|
| arrows, or `h` `j` `k` `l` | Walk, or wade |
| `g` | Go to the town of the kingdom that you're in, by the quickest way that costs no duty. It takes that way's days, and is one move |
| Enter | Buy and sell in town. Anywhere else, store goods or take them back |
| `d`, `p` | Dig a ditch, or plant a willow, where you stand |
| `x` | Look at any cell, and sketch ditches and willows to see what they'd do |
| `f` | Show what a low, a usual or a high flood would do |
| `u` | Undo a move of this summer's |
| `w` | Camp where you stand until spring, or retire in the tenth summer |
| `?`, `q` | Explain the game, or quit or start over |

**A first trade,** in valley 7. Press Enter to leave the help. Buy all the wool that you can (Enter,
`t`, Enter). Walk five cells west and eight south, to the neck of a loop. Dig three cells eastward
(`d` `l` `d` `l` `d`), step into the loop (`j` `j` `h`) and camp (`w` `y`). You wake in Cavil, whose
town pays 100 coins for the wool. Carrying it over would have cost 60 in duty.

## Your games
Each valley keeps one game under way, from its first move, and your best purse. They're in the folder
that RIVER_HOME names, or if that's unset or empty, `.let-the-river-carry-it` in your home folder.
Valley 7's file is `valley-7.kept`, beside an empty `valley-7.lock`. Nothing is written anywhere else.

- **Leaving.** Quitting, Ctrl-C and closing the terminal lose no move. After a closed terminal or a
  signal to stop, the program gives the disk up to 30 seconds, and ends as soon as it has finished
  saving. A program that's killed outright loses at most the moves of the last second that it ran, if
  the disk keeps up, and never spoils what was kept.
- **Ctrl-Z** saves your moves before it suspends the game. If saving fails it still suspends, and the
  warning shows after `fg`.
- **Coming back.** Give a valley's number, and you're walking where you left off, with all that you
  could undo. With no number you get a list, with the last played first. Up and down (or `k` and `j`)
  choose, Enter plays, `n` starts a valley that's not listed, and `q` quits.
- **Springs.** Saying `y` to camping is final. If you leave during the flood, you come back to the
  next summer, and the spring's news.
- **Ending.** Retiring ends the game, and a first purse or a larger one becomes your best. Then `r`
  plays the valley again, and `v` goes on to the next one, or to your game there. To discard a game,
  press `q` `r` `y`, which leaves your best alone.
- **A file that's cut short or altered** is never played or written over. The list says "can't be
  read", and giving that valley's number names the file and exits with 1. Put back a good copy, or
  remove it to start afresh, which gives up your best there too.
- **A file that's removed while you play** is back, with your game and your best, by the time you leave
  the valley. One that's cut short or replaced is left alone, and the quit box then warns you.
 copy** is refused likewise, until that copy leaves it or is killed.
  From the list or by `v`, either refusal shows on the screen, and you stay where you are.
- **If saving fails,** or there's no folder to use, play goes on. The screen and the quit box say "This
  game isn't being saved" until a save succeeds.

## What's proved
These are proofs about the game's rules. That each key makes the right move, and that the screen
shows the result, is only tested.

- **The river** is always one unbroken channel from the west edge to the east, which never forks or
  runs alongside itself, and every flood finds such a channel. It may meet itself at a corner. No
  flood ever wets a town, and each town stays in its own kingdom.
- **The border.** Every dry cell is in exactly one kingdom. Two dry cells that meet at a side or a
  corner are in the same one. Looking downstream, the left bank is always Quibble and the right is
  Cavil. All of that includes land that the channel shuts in.
- **Duty.** A step costs coins only when it lands you in the other kingdom, and then it costs exactly
  the duty on your pack. A spring costs none, whatever changes country.
- **Moves.** Walking, digging, planting, buying, selling, storing and taking are each refused just
  when the rules say, and a refusal changes nothing. Otherwise each costs exactly its days or its
  price, and changes nothing that it isn't about. Undo gives back the game as it was before a move.
- **Trips.** Going to town either leaves you in your own side's town, as one move, or changes nothing
  but the message. It takes the quickest way, which may cross the other kingdom only if your pack is
  empty. It costs that way's days, and nothing else. There's always a way, so a trip is refused just
  when you're in town or short of days. The days that you're told are the days that it takes.
- **Crates.** Buying, selling, storing or taking a crate moves just that crate. A town's stock goes
  down by what you buy, and up by what you sell back. A spring takes the crates on the ground that it
  washes over, and your pack if you camp there or in the river. It takes no others. Trading and
  storing are proved a crate at a time: that `t` and `s` move all that they can is only tested.
- **Banks.** A bank's bend and roots are measured as NOTES.md says, and a straight reach has no bend.
  Whether it gives way, and how its wear builds up, follow from its bend, soil, roots and wear and
  the flood's height. A flood washes over the old bed, the ditches and the banks that give way, and
  nothing else. Planting a willow never makes the next flood take a cell that it would have spared.
  A later flood may, since a bank that held can lead the river elsewhere.
- **Forecasts.** Whichever flood comes, it does what was worked out for that height: the mark for each
  cell of the map, the side panel's words for that cell, and the camp box's counts of crates that
  change country, stay or are lost.
- **A winter** leads to the next summer, with a hundred days and full stalls.
- **Prices and duties** are the usual ones in the first summer. After that they're set by the previous
  summer's decree alone, which changes only its own good. Nothing that you do changes them. The price
  and the duty in a proclamation are the ones that its good has next summer.
- **Coming back.** If a summer that you left opens again, the game and all that you could undo are as
  they were when it was saved. A file that's untouched is never read as anything but what was written.
  Taking up a game doesn't change when it was last played, even if the spring's news greets you.
- **Springs and leaving.** Once a flood shows, the game that's to be saved is the summer after it, with
  no move to undo. A flood or an ending waits for word that the game is saved, or else turns on the
  warning that it isn't.
- **Your best.** Retiring makes it the larger of your best and your purse. Moves, undo, winters,
  starting over and coming back leave it alone.
- **Files** are changed only by a save, or to make the folder and a lock. A save reads the file first,
  and replaces or removes it only if it recognizes what's there. That it recognizes just what this
  copy of the program opened or wrote is only tested.
- **The quit box** is drawn with the warning unless a save has just succeeded. A save succeeds only if
  it ends by reading the file, and finds there just what it was given to keep.

It isn't proved that a save is given your latest game and your best, that one ever succeeds, or that
what it kept will open again.

## What's only tested
- That a forecast reaches the screen: each mark on its cell, each line beside the right flood, and
  the wording of the camp box and of the spring's news. The tests read them off the screen in real
  valleys, and then winter to compare.
- That the panel shows a bank's true figures, and which banks look crumbling.
- The figures for each soil's strength, each flood's height and each water's drag.
- That the river moves at all, and takes the way of least drag. That isn't always your ditch, even
  through a neck.
- That what you're told as you dig comes true.
- The wording of a trip's messages, and that `g` makes one only while you're walking or wading.
- The usual prices, what each decree does to them, and that its proclamation names the right good and
  kingdom, and shows whole.
- That the river pays much better than carrying does.
- That your game reaches the disk, and opens again. The tests quit, interrupt, suspend, hang up on and
  kill the program, on a quick disk and a slow one. They remove, cut and replace its file, and fail the
  disk or cut the power during a camp and a retirement.
- That a damaged file is refused. They try every length, and changes to every byte.
- That only one copy has a valley open, that the warning comes and goes, and the list. That includes
  its order after a visit in which you only look.
- The rest of the screen, sketches, and what each key does. That includes marking every store on the
  map.

## What's checked as it runs
- That a new valley's first river is a channel. Valleys are drawn until one has a long enough river,
  and that search isn't proved to end.
- That there's no winter after the tenth summer.
- Coins and days can't go below zero or overflow, by their types, where that isn't proved.
- That a kept game matches its checksum, is this valley's, and has only moves that the rules allow.
- That the program touches no file outside its folder.
