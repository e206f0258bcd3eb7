# Notes

## Open questions about the spec
None.

## Rules that must always hold
1. I visit each bank once, and within a bank I go from left to right, even if I go back to picking and
   return with the same picks.
2. A feeder whose part and slot are the same in both jobs is never removed or moved. Only a recorded
   splice takes a shared or loaded reel out of its slot.
3. When I finish the order, every slot that the new job needs holds one reel, with the right part.
4. A reel never serves two slots, as a pick or a standby, and a standby always has its slot's part.
5. I can do each step when I reach it: I never load a full slot, or a reel that's still on the line.
6. A step is ticked off only when I scan its reel.
7. A label that's read twice within two seconds never moves its reel twice, even if other labels, or
   a trip back to picking, come in between.
8. I'm warned of every slot whose reel and standbys hold too few parts for the run, and told of every
   splice that it needs.
9. Adding or dropping zeros at the front of a bank's number never changes which reels stay, come off
   or are loaded.
10. Standbys never add, remove or reorder a step of the changeover.
11. Recording takes from each slot's reels exactly what its boards used, or all they hold if that's
    less, and changes no other count. All of it is saved, once, or none.
12. Ctrl-P only picks. It moves no reel and writes nothing, and a reel that it picked is warned of, put
    back, loaded and recorded just as if I'd picked it by hand.
13. I'm told that every slot has the right part only if the reels file agreed at the moment that the
    finished screen opened.
14. If I scan a label that's in the reels file into an empty search, with no dialog open, no other
    reel's pick or standby changes.

## Other rules

### Picking
- Of the parts that match, the search lists reels that can be picked first. It's cleared once a part
  has no open slot, but not by Ctrl-S.
- A search that's exactly a label lists that reel first. Enter on it clears the search, and picks it for
  the first open slot that needs its part. If there's none, or the reel is already picked, is a standby
  or stays, the screen says why and no pick changes.
- "Which slot" and the "For slot" column take the slots as the files first mention them. The lists of
  slots that are still to pick or short, a scan and Ctrl-P take them by name.
- A slot needs a reel before it can have a standby. A reel that came off in this changeover is on the
  shelf, so it can be one. For Ctrl-S, "Which slot" offers the first slot that's short.
- Putting back a slot's pick puts back its standbys, but picking another reel in its place keeps them.
- For Ctrl-P, a reel is free unless it's empty, picked, a standby or a shared feeder. Of equal reels, one
  on the shelf goes first, and then the first in the reels file. Ctrl-P adds no standbys, ignores the
  search and only works on the pick screen.
- Ctrl-P doesn't look ahead. An earlier slot gets the fullest reel even if a later one then goes short,
  and a reel on the line is picked even if it has to come off beforehand.
- Ctrl-P says how many reels it picked, even if that's 0. It says that there's nothing to pick only if
  every slot has a reel.
- Picks aren't saved, so after a restart the reels that weren't loaded yet are picked again.

### The order
- Banks are visited by name, T2 before T10 and 1R before 2F, but a bank comes before any that it
  gives a reel to.
- Of banks that swap reels, as a pair or in a ring, the one that would otherwise come first goes last.
  So if A and B swap, B is first, even if fewer reels would come off beforehand the other way round.
- If both jobs use a part, but in different slots, the new job's slot wins. The operator picks a spare
  for it, or picks the reel on the line, which is then moved.
- No walk can carry a reel to the left within a bank, or both ways between two banks. There's no order
  until the operator picks a spare, or takes that reel off beforehand, which isn't a step.
- A reel in a slot that the new job doesn't use stays there, unless it's picked for another slot.
- Going back to picking keeps the scans so far. The next order is a new walk of what's left, in which
  the banks after the half-done one go by the usual rule.

### Scans
- Steps are scanned in order, and a scan can't be undone.
- A step or a take-off on the check screen starts the two seconds, and a repeat or a wrong scan doesn't.
  Both screens say when they ignore a repeat, but the finished screen takes no scans.
- Once the check screen is ready, a scan that isn't a repeat opens the order, as Enter does, and ticks
  off nothing.

### Short reels
- A short reel is a warning, and never stops a changeover, even if it's shared. No allowance is made
  for dropped parts.
- The pick screen names four short slots, after those still to pick, and the changeover screen six.
  Both count the rest. The check screen marks them all, and each reel that needs a splice.
- A slot's standbys are used in the order they were added. Splices are listed with the fewest boards
  first, and two that tie at one slot in the order they're used.

### Names
- Part numbers and labels have to match exactly, including case. Searching ignores case, and so do
  banks' names, for A to Z.
- A bank is shown and saved with a to z in capitals, and with the zeros that it first has in the reels
  file, or else in the job. The rows of reels that don't move keep their own spelling.
- Spaces, and other characters that don't show, are ignored at either end of a name or a scan.
- A reels file is refused if a label holds a tab, a line break or another control character, since
  that reel could never be scanned. A separator such as GS has to be left out of the file. The screen
  ignores a GS in a scan, so the rest matches.

### The reels file
- A reels file describes one line, and the old job is what it has mounted. Others' edits to it aren't
  used until a restart.
- If a save fails, the changeover goes on. It's tried again at the next move, when a recording is
  confirmed and at exit.
- Each save, the finished screen and the exit check that the file still has the earlier scans. One
  that someone has undone or changed is reported as a failed save is, but isn't written again, since
  that could overrule a correction by hand.
- A deleted row is never put back, and doesn't hold up other reels' scans. If its reel ends up on the
  shelf, there's nothing to report. If it's loaded, that move alone is unsaved.
- If a loaded reel's deleted row comes back, the next save writes its move. If the row of one that came
  off comes back with a slot, that's a scan that someone has undone.
- The finished screen names the first six slots whose reel or standby has another part, count or place
  in the file. If the file can't be read or isn't valid, or a scan is unsaved or lost, it says that it
  couldn't check. Neither stops Ctrl-R, which has checks of its own.

### Recording and exiting
- If no number of boards is typed, the planned number is recorded. A number is refused, as `--boards`
  is, if a slot would use too many parts to count.
- The last of a slot's reels that gave a part ends up in the slot, and those before it go to the shelf
  with 0. If the slot used more than they held, they all go to 0, with a warning.
- Nothing is recorded if the file can't be saved, if a scan is unsaved or lost, or if the file now has
  another part, count or place for a reel that would change. The screen says why, and Ctrl-R tries again.
- If the disk fails so late that the file may have the recording, the screen says so. Confirming
  again, or quitting, finds out and never deducts twice.
- The exit code is 0 after Ctrl-Q, even partway through, 130 after Ctrl-C and 2 for a bad command line.
  It's 1 for a bad file, no terminal, moves to enter by hand or a recording that's still in doubt.
