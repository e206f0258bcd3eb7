# Notes

## Open questions about the spec
None.

## Rules that must always hold
1. I visit each bank once, and within a bank I go from left to right, even if I go back to picking and
   return with the same picks.
2. A feeder whose part and slot are the same in both jobs is never removed or moved. Only a recorded
   splice takes a shared or loaded reel out of its slot.
3. When I finish the order, every slot that the new job needs holds one reel, with the right part.
4. A reel never serves two slots, as a pick or a standby, and a standby always has its slot's part.
5. I can do each step when I reach it: I never load a full slot, or a reel that's still on the line.
6. A step is ticked off only when I scan its reel.
7. A label that's read twice within two seconds never moves its reel twice, even if other labels, or
   a trip back to picking, come in between.
8. I'm warned of every slot whose reel and standbys hold too few parts for the run, and told of every
   splice that it needs.
9. Adding or dropping zeros at the front of a bank's number never changes which reels stay, come off
   or are loaded.
10. Standbys never add, remove or reorder a step of the changeover.
11. Recording takes from each slot's reels exactly what its boards used, or all they hold if that's
    less, and changes no other count. All of it is saved, once, or none.
12. Ctrl-P only picks. It moves no reel and writes nothing, and a reel that it picked is warned of, put
    back, loaded and recorded just as if I'd picked it by hand.
13. I'm told that every slot has the right part only if the reels file agreed at the moment that the
    finished screen opened.
14. If I scan a label that's in the reels file into an empty search, with no dialog open, no other
    reel's pick or standby changes.

## Other rules

### Picking
- Of the parts that match, the search lists reels that can be picked first. It's cleared once a part
  has no open slot, but not by Ctrl-S.
- "Which slot" and the "For slot" column take the slots as the files first mention them. The lists of
  slots that are still to pick or short, a scan and Ctrl-P take them by name.
- For Ctrl-S, "Which slot" offers the first slot that's short.
- Picking another reel in place of a slot's pick keeps the slot's standbys.
- A reel that came off in this changeover is on the shelf, so it can be a standby.
- Ctrl-P doesn't look ahead. An earlier slot gets the fullest reel even if a later one then goes short,
  and a reel on the line is picked even if it has to come off beforehand.
- Ctrl-P says that there's nothing to pick only if every slot has a reel. If slots are left and it finds
  no reel for any, it warns that it picked 0.
- Picks aren't saved, so after a restart the reels that weren't loaded yet are picked again.

### The order
- Banks are visited by name, T2 before T10 and 1R before 2F, but a bank comes before any that it
  gives a reel to.
- Of banks that swap reels, as a pair or in a ring, the one that would otherwise come first goes last.
  So if A and B swap, B is first, even if fewer reels would come off beforehand the other way round.
- If both jobs use a part, but in different slots, the new job's slot wins. The operator picks a spare
  for it, or picks the reel on the line, which is then moved.
- No walk can carry a reel to the left within a bank, or both ways between two banks. There's no order
  until the operator picks a spare, or takes that reel off beforehand, which isn't a step.
- A reel in a slot that the new job doesn't use stays there, unless it's picked for another slot.
- Going back to picking keeps the scans so far. The next order is a new walk of what's left, in which
  the banks after the half-done one go by the usual rule.

### Scans
- Steps are scanned in order, and a scan can't be undone.
- Neither a repeat nor a wrong scan starts the two seconds. The finished screen takes no scans, so it
  says nothing of a repeat.
- Once the check screen is ready, a scan that isn't a repeat opens the order, as Enter does, and ticks
  off nothing.

### Short reels
- A short reel is a warning, and never stops a changeover, even if it's shared. No allowance is made
  for dropped parts.
- The pick screen names four short slots and the changeover screen six, and both count the rest.
- Two splices at one slot after the same number of boards are listed in the order they're used.

### Names
- Part numbers and labels have to match exactly, including case. Searching ignores case, and so do
  banks' names, for A to Z.
- A bank is shown and saved with a to z in capitals, and with the zeros that it first has in the reels
  file, or else in the job. The rows of reels that don't move keep their own spelling.
- Spaces, and other characters that don't show, are ignored at either end of a name or a scan.
- A reels file is refused if a label holds a tab, a line break or another control character, since
  that reel could never be scanned. A separator such as GS has to be left out of the file. The screen
  ignores a GS in a scan, so the rest matches.

### The reels file
- A reels file describes one line, and the old job is what it has mounted. Others' edits to it aren't
  used until a restart.
- If a save fails, the changeover goes on. It's tried again at the next move, when a recording is
  confirmed and at exit.
- Each save, the finished screen and the exit check that the file still has the earlier scans. One
  that someone has undone or changed is reported as a failed save is, but isn't written again, since
  that could overrule a correction by hand.
- If a loaded reel's deleted row comes back, the next save writes its move. If the row of one that came
  off comes back with a slot, that's a scan that someone has undone.
- The finished screen names the first six slots that differ. Its warning doesn't stop Ctrl-R, which has
  checks of its own.

### Recording and exiting
- The boards built are refused, as `--boards` is, if a slot would use too many parts to count.
- If the disk fails so late that the file may have the recording, the screen says so. Confirming
  again, or quitting, finds out and never deducts twice.
- The exit code is 0 after Ctrl-Q, even partway through, 130 after Ctrl-C and 2 for a bad command line.
  It's 1 for a bad file, for moves to enter by hand, or for a recording that's still in doubt.
