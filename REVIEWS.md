# Reviews

## 2027-01-08, at f2971a3
Two bugs, both in how games are kept. None was found in the river, the trading or `g`.

### Bugs
Each starts with an empty RIVER_HOME.

1. **The quit box says that the game is kept when it isn't, and the game is lost.**
   - Input: in valley 7, make README.md's first trade, camp, press `g` and sell the wool (Enter `s`
     Enter). That's summer 2, with 84 days and 100 coins. Wait a second, and remove `valley-7.kept`
     from another terminal. Make no move, and press `q` `y`.
   - Right answer: valley 7 resumes with 100 coins. README.md says that quitting loses no move, and
     NOTES.md that "a file that has been removed is written again". At the least, the box should say
     "This game isn't being saved".
   - What it did: the box said "This game is kept, from its first move", and the program exited with
     0, leaving no file. Valley 7 started afresh. A best purse is lost in the same way.
   - If the file is cut short instead, or replaced by a copy from before the camp, as a backup or a
     sync might do, it should be left alone and she should be warned. The box again said "kept". The
     cut file was then refused. The older copy resumed in summer 1 with 64 days, which takes back a
     spring that she saw, with no warning (rule 10).
   - Ctrl-C loses the same. With one more step before quitting, all three cases come out right.
2. **Coming back only to look moves a valley up the list, if she left it during a flood.**
   - Input: start valley 7, press Enter `w` `y`, and Ctrl-C while the flood shows. Start valley 8, and
     press Enter `j` `q` `y`. The list is now 8, 7. Start valley 7, and press just `q` `y`.
   - Right answer: still 8, 7. TICKET.md and NOTES.md both say that coming back to a valley only to
     look doesn't move it up.
   - What it did: the list was 7, 8, with 7 selected.

### For the owner to decide
These look deliberate, or are named in README.md or NOTES.md, but could hurt a player. Each was seen.
- **`v` drops a best purse that couldn't be saved.** The ending says "That's your best in this valley"
  beside the warning. `v` then clears the warning, and that save is never tried again. After the good
  file was put back, the valley was in summer 10 with no best.
- **Removing `valley-7.lock` during play lets a second copy in.** The first of them to save keeps the
  valley. The other is warned at its next move, and none of its later play is kept.
- **Ctrl-Z straight after a move leaves that move unsaved** for as long as the program is stopped. A
  kill three seconds later lost five quick moves, though README.md says "at most the last second's".
  `fg`, or closing the terminal, lost none.
- **With goods, `g` can take longer than the way of fewest days,** and doesn't say so: 28 days against
  22, wading at column 18, row 12 (from 0) of valley 7. That's the open question in NOTES.md.
- **Starting over repeats the floods,** so a best purse can be made by knowing each one's height.

### What was tried
All of it was with the built program, on a terminal.
- The ticket's eight cases, `g` twice, with no days left, in the help and in boxes.
- 158 random games of ten summers, each in its own valley, against a separate model that read only the
  screen. It agreed on the days of 2,735 trips and 22 refusals, and on the kingdoms. In 1,422 springs
  the forecast's marks and the camp box came true, and 258 resumed games showed what was left.
- Ctrl-C, Ctrl-Z, a closed terminal and five signals, each just after a move. Resizing during a flood,
  pasted text, odd keys and odd valley numbers.
- Retiring twice, starting over, `v` into a valley in play and past the last number, two copies, and
  a list of 30.
- Folders that are relative, oddly named, missing or reached through a link. A valley's file that
  links outside the folder is refused, and nothing is written there.
- A summer of 5,000 trades, which reopened in under half a second. Keys slow down as a summer's moves
  add up: 4 ms at first, 8 after 200 and 46 after 2,000. Ordinary play wouldn't notice.

A full disk, a power cut and files that she may not read weren't tried.

## 2027-01-08, a second review, at 2bba54e
This looked where the review above didn't. It found one more bug, which is small and needs a disk that
stalls. The code hasn't changed, so the two above still stand.

### Bug
1. **On a disk that stalls, closing the terminal loses moves, with no warning.**
   - Input: with an empty RIVER_HOME, make each sync take three seconds, as a busy disk might:
     `strace -D -f -o /dev/null -e inject=fsync:delay_enter=3s tmp/main 7`. Press Enter and `h`, wait
     half a second, and press `hhh`, which leaves 96 days. Close the terminal, and start valley 7.
   - Right answer: 96 days. README.md says that "closing the terminal" loses no move, as did the
     ticket on keeping games. Its "if the disk keeps up" is only about being killed outright.
   - What it did: it resumed with 99 days, in each of three tries. The screen hadn't said that the
     game wasn't being saved.
   - Ctrl-C and `q` `y` lost nothing on the same disk. With quicker keys, syncs of two seconds lost
     moves too, and syncs of a second and a half didn't.

### For the owner to decide
These look deliberate or slight, but could hurt a player. Each was seen.
- **A decree's words can mislead after another decree on the same good.** In valley 3's eighth summer,
  amber sells for 54, and next summer "its price falls a third". It falls to 24, not 36. NOTES.md says
  that decrees start from the usual figures, but neither the proclamation nor the help does.
- **She can store goods in a ditch, where every flood takes them.** In valley 7, buy the wool, and
  press `j` `d` Enter `s` Enter `k`. There's no message, and `[]` hides the ditch. The forecasts and
  the camp box do warn her.
- **She can sketch a ditch under her goods,** though she can't dig it until she has moved them.
- **If the folder can't be used as a valley opens, it shows a new game and no best.** With the folder
  back, retiring with 30 coins said "That's your best in this valley", though her best was 100. The
  warning about saving was showing, and the 100 was still kept.
- **Esc is ignored if `O` or `[` follows at once,** as in Alt-Shift-O, though NOTES.md says "however
  soon another key follows". Terminals begin other keys with those bytes.

### What was tried
All of it was with the built program, on a terminal.
- Erosion, against a model written from NOTES.md, over 346 springs in 40 valleys, with ditches and
  willows along the banks and sketches of up to 90 cells. It agreed on the panel's figures for 31,925
  banks, on which look crumbling, on the flooded ground and the least drag in 2,100 forecasts, and on
  173 messages after digging.
- A write that's cut short by a size limit, a full or read-only disk, failed syncs, a disk with no
  locks, and a file or a lock that she may not open. All but the first were errors injected by strace.
  Each gave the warning or a refusal, and spoiled nothing that was kept.
- A kill just before a save's rename, and 60 within 20 ms of camping or retiring. No flood or ending
  that had been shown was lost.
- The whole folder removed, moved or replaced during play. The default folder, with HOME unset or a
  link. A folder, a pipe, a broken link or an empty file in place of a valley's file or its lock.
- 20 games that were kept by the build from before `g` (5a598aa). Both builds showed the same as they
  resumed, undid, wintered and retired.
- A list of 500 valleys, which opened in a tenth of a second. Paging, resizing and typing ahead in the
  list, and a list that another copy had made stale.
- Clicks and the wheel over the map and in each box, Esc with twelve kinds of key after it, and
  terminals with 256, 16 or no colors.

A real power cut and a network disk weren't tried.
