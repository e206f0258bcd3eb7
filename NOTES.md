# Notes

## Open questions about the spec
- **What about a part that both jobs use, but in different slots?** The spec says that such parts
  "stay where they are", and also that every slot ends with the right part. The new job's slot wins:
  the operator picks a spare reel for it, or picks the one on the line, which is then moved.
- **What if a reel has to move against the walk?** No single walk can carry a reel to the left
  within a bank, or both ways between two banks. The program gives no order then, and names the
  reel. The operator picks a spare, or takes that reel off and scans it before the order is made.
- **Should a shared reel that's too short for the run be replaced?** The spec says that it's never
  removed, so it stays, with a warning.
- **Where do the reels and jobs come from?** The spec doesn't say. They're two CSV files, and the old
  job is whatever the reels file says is on the line.
- **Should a run be deducted from its reels' quantities?** It isn't. Unless someone updates the file,
  a reel that the last run nearly emptied gets no warning.
- **Should a load need a scan of the slot too?** Only the reel is scanned. If one step takes a reel
  off and the next loads it, a scanner that reads twice ticks off both, and that can't be undone.
- **Should the banks' names be checked against a list?** Any name is taken. If one file has bank 01
  and the other bank 1, they're two banks, and the operator is told to load a slot that's full.
- **Should a job with no rows be refused?** It's accepted, and is "Finished" at once.
- **Should an interrupted walk keep its order of banks?** After Esc or a restart, the order is made
  afresh, and may leave a half-done bank and come back to it.
- **When two banks swap reels, which should go first?** It goes by their names, so five reels may have
  to come off beforehand where the other order would need one. The number of scans is the same.
- **Should a scan be written again if someone's older copy of the file undoes it?** It's only
  reported, since it could be a correction by hand.
- **Do the barcodes hold separators such as GS?** Then they have to be left out of the reels file.
  The screen ignores a GS in a scan, so the rest matches.

## Rules that must always hold
1. I visit each bank once, and within a bank I go from left to right.
2. A feeder whose part and slot are the same in both jobs is never removed or moved.
3. When I finish the order, every slot that the new job needs holds one reel, with the right part.
4. A reel is never assigned to two slots.
5. I can do each step when I reach it: I never load a full slot, or a reel that's still on the line.
6. A step is ticked off only when I scan its reel.
7. I'm warned of every reel that holds too few parts for the run.

## Other rules
- Banks are visited by name, T2 before T10 and 1R before 2F, but a bank comes before any that it
  gives a reel to.
- A reel in a slot that the new job doesn't use stays there, unless it's picked for another slot.
- A short reel is a warning, and never stops a changeover. No allowance is made for dropped parts.
- The changeover screen names six short slots and counts the rest. The check screen marks them all.
- There's no order until every slot that the new job needs has a reel.
- Steps are scanned in order. Only the reel is scanned, so the program can't see which slot it went in.
- A scan can't be undone. Once a reel is loaded, it stays, as a shared feeder does.
- Going back to picking keeps the scans so far. The next order is a new walk of what's left, and may
  take the banks in another order.
- Picks aren't saved, so after a restart the reels that weren't loaded yet are picked again.
- Part numbers and labels have to match exactly, including case. Searching ignores case, and so do
  banks' names, for A to Z.
- Spaces, and other characters that don't show, are ignored at either end of a name or a scan.
- A reels file is refused if a label holds a tab, a line break or another control character, since
  that reel could never be scanned.
- The search lists reels that can be picked first, and is cleared once a part has no open slot.
- A reels file describes one line. Others' edits to it are kept, but aren't seen until a restart.
- If a save fails, the screen says so and the changeover goes on. It's tried again at the next move
  and at exit. If it still fails, the unsaved moves are printed, and the exit code is 1.
- Each save, and the exit, checks that the file still has the earlier scans. One that someone has
  undone or changed is reported as a failed save is, but isn't written again.
- The exit code is 0 after Ctrl-Q, even partway through, 130 after Ctrl-C, 1 for a bad file and 2 for
  a bad command line.
