# kitting

A full-screen terminal for swapping reels on a surface-mount line. Find reels by typing pieces of
their part numbers, check the selection, and then follow a changeover order that walks each bank once
from left to right. Feeders that both jobs share stay put. Short reels can be given standbys, and after
the run, the parts that it used can be taken off the reels' counts.

## Running it

    stet build
    cp sample/reels.csv tmp/reels.csv
    tmp/main tmp/reels.csv sample/job.csv --boards 250

1. **Pick.** Type `071k` and press Enter, and do the same for `106k`, `bss` and `tlv`. Spaces
   separate fragments. Up and Down choose among the matches, and Enter puts a picked reel back.
   Slots that are short are listed after those still to pick. A-2 is one, so type `104k`, go down to
   `R2006` and press Ctrl-S. It's now a standby, which waits on the shelf to be spliced on.
   To skip the searches, scan each reel, or press Ctrl-P, which picks a reel for every slot that's still
   to pick.
2. **Check.** Tab shows each slot with its reels, and marks those that are short or need a splice.
   If the walk would reach a reel only after the slot that needs it, pick another, or take it off now
   and scan it.
3. **Change over.** Enter shows the order. Scan each step's reel, or type its label and Enter,
   starting with `R1005`. Scanners sometimes read twice, so for two seconds after a label moves its
   reel, here or on the check screen, that label is ignored as a repeat. The finished screen lists the
   splices that the run needs.
4. **Record the run.** On the finished screen, press Ctrl-R, and type how many boards were built, or
   nothing for the planned number. Enter previews the changes, a second Ctrl-R saves them and exits,
   and Esc cancels.

Esc goes back to picking, and Ctrl-Q quits. When you return, the bank of your last step comes first if
it has steps left, unless it now needs a reel that's still in another bank. After a restart the order
is made afresh, so it may leave a half-done bank and come back to it.

**The program can't tell whether an earlier start recorded the same run.** If you record it again, its
parts are deducted again. Quitting without recording changes no count.

## Picking by scanning

When the search is exactly a reel's label, that reel is listed first and selected. Enter on it clears
the search, and picks it for the first listed slot that's still to pick and needs its part. If there's
none, or the reel is already picked, is a standby or stays, the screen says why and no pick changes.

**A label wins over a fragment.** If `1005` is a label, Enter picks that reel, and the parts that
contain 1005 are listed below it. **A scan needs an empty search,** so press Esc first if anything is
typed there. A label that's added to other text, or isn't in the reels file, is taken as fragments, and
Enter acts on the first match.

## Repeats

The two seconds only run while the program is listening for keys. Time in which the terminal takes no
output, a save is slow or the program is stopped doesn't count, so a real scan just after such a delay
may be ignored. Scan it again.

**Some delays can't be seen, and could let a repeat through.** Keys are timed when they reach the
program, so it misses a read that's held up in the scanner, the terminal or a network link. It only
sees a frozen screen once the terminal refuses its output, and a link such as SSH may go on taking
that. Nor does it notice being stopped for less than a tenth of a second.

## Picking the rest

Ctrl-P goes through the slots that are still to pick, in the order that they're listed. Each gets the
fullest free reel of its part on the shelf, if that holds enough for the run. Otherwise it gets the
fullest on the shelf or the line, even if that's short. Of equal reels, one on the shelf goes first, and
then the first in the reels file. A reel is free unless it's empty, picked, a standby or a shared feeder.

The screen says how many reels were picked, and warns if any of them is short or a slot is left. Ctrl-P
adds no standbys and ignores the search, and its picks can be put back like any others.

## Standbys

A standby is a reel on the shelf that holds some parts and isn't picked, for a slot that has a reel. A
slot's standbys are used in the order they were added, and their parts count toward what it needs. Enter
puts one back, and putting back a slot's pick puts back all of them. A restart forgets them, so add
them again before you record a run that used them.

Recording takes each slot's parts from its reel, and then from its standbys. The last reel that gave a
part ends up in the slot, and those before it go to the shelf with 0. If a slot used more than they
held, they all go to 0, with a warning.

## The files

Both are CSV with a header. The columns can be in any order, and others are ignored.

| File | Columns | Each row |
|-|-|-|
| Reels | `reel,part,quantity,bank,slot` | A reel's label, and where it is now. On the shelf, it has no bank or slot. |
| Job | `bank,slot,part,per_board` | A slot that the new job needs. Slot numbers rise from left to right. |

A job with no rows, as a failed export leaves, is refused.

Case and zeros at the front of a number don't count in a bank's name, so `01` and `1` are one bank,
as are `T02L` and `t2l`. There's no list of banks, so names that differ in any other way, such as `T2`
and `T-2`, are different banks.

**Each scan updates the bank and slot in the reels file,** so a restart or the next changeover
begins from the line as it is. If a scan can't be saved, or someone saves an older copy over it, the
screen says so by the next scan, and the moves to enter by hand are printed at exit.

A row that someone has deleted is never put back, and doesn't hold up other reels' scans. If that reel
ends up on the shelf, there's nothing to report. If it's loaded, that move alone is unsaved.

**The finished screen checks the reels file each time it opens.** It only says that every slot has the
right part if the file has each slot's reel and standbys with the part, count and place that the
program knows. Otherwise it names the slots that differ, and you should quit and start again. If the
file can't be read, or a scan is unsaved or lost, it says that it couldn't check. It writes nothing.

**Only recording a run changes quantities.** Nothing is recorded if the file can't be saved, if a scan
is unsaved or lost, or if the file now has another part, count or place for a reel that would change.
The screen says why, and Ctrl-R tries again. Other edits to the file are kept.

## Limits

- **A job file that's cut off at the end of a row looks whole.** Nothing points out the mounted reels
  that a job doesn't mention, so "every slot" only means the slots that it lists.
- **Don't scan while another program is writing the reels file, or holds it open.** A save replaces the
  file, so rows that are written to the old one afterward are lost, with no warning. A hard link to the
  file keeps the old contents.
- **Recording only checks the reels that it would change.** If a reel had 0 at the start, and its count
  has since been corrected, the run's parts are reported as unaccounted for and that count is left as
  it is. Restart before you record.
- **A save that's tried again overrules a correction by hand.** If a scan couldn't be saved, and someone
  then gives that reel another place in the file, the next save puts it where it was scanned, with no
  warning. Quit before you correct it.

## What's proved

The proofs are about the line as the program knows it, from the files that it read at the start and the
scans since. It can't see which slot a reel really went in. Only the finished screen and the recording
compare a reel's part and count with the file again.

The order:
- It visits each bank once, and never goes left within a bank. Reels that come off on the check screen
  aren't part of it, and going back to picking or restarting begins a new order.
- After going back, no other bank's step comes before one in the bank of the last step, unless that
  bank needs a reel that's still in another.
- Each step can be done when it's reached. None loads a full slot, or a reel that's still on the
  line, or takes off a reel that isn't there.
- It only takes off a reel that's in the way, or that's picked for another slot.
- When it's finished, every slot that the new job needs holds a reel with the right part.
- There's an order exactly when every slot has a pick, and one walk, with the banks in any order, could
  reach each reel before it's needed. If there's none, each problem that's listed is real: a slot with
  no pick, or a reel that the program's walk reaches too late.
- It's the same whatever the standbys are.

Reels and scans:
- A feeder that has the same part and slot in both jobs is in no step, and no pick or scan moves its
  reel, even on the check screen. Once a reel is loaded, none moves that either.
- A reel never serves two slots, as a pick or a standby, or a slot that needs another part.
- A standby is always on the shelf, holds some parts, and is for a slot that has a pick. Adding one puts
  it last, putting one back keeps the others' order, and scans leave them as they are.
- A scan ticks off the next step if it's that step's reel and isn't a repeat, and otherwise changes
  nothing. It moves that reel as the step says, and no other.
- A scan is a repeat exactly when its label moved its reel at most two seconds before, even on the
  check screen or in an earlier order. So no label moves its reel twice within two seconds. That's by
  the program's own clock, which is only tested.
- On the check screen, a scan only takes off a reel that the walk would reach too late. Picking, and
  going from one screen to another, move no reel.
- Making the order and handling a scan can't panic. That doesn't cover drawing or saving.
- No save skips a scan. One that isn't written is noted as a failure and is in the next save, unless its
  reel is on the shelf and was found to have no row.
- A search that's exactly a label lists that reel first, and selects it. Enter on it clears the search,
  and changes no standby and no pick, except to give that reel to a slot that had none.

The check on the finished screen:
- It finds just the slots whose reel or standby has another part, count or place in the rows that it
  read, or has none. It only agrees if those rows have the right part in every slot of the job.
- It says that it couldn't check if a scan is unsaved, or is found to be lost, and it writes nothing.

Ctrl-P:
- Each slot that's still to pick gets the reel that "Picking the rest" describes, of those that the
  earlier slots left. So none of them is left with no reel while one of its part is free, or short
  while a fuller one is.
- It only picks free reels, and moves none. Earlier picks, standbys and the search stay as they were.
- Its notice is a warning exactly when a slot is left, or one of the new picks is short.

Short reels:
- A slot needs its `per_board` times the number of boards. If its reel and standbys hold less, it's
  short by exactly the difference.
- The pick screen's list, the check screen's count and the changeover's list take in every slot that's
  short, and no other, though the lists name only the first few.
- The notice for a reel is a warning exactly when its slot is short. That it comes up when the reel is
  picked by hand or loaded is only tested.
- The splices are just those that the planned run reaches, each with the whole boards that its slot's
  earlier reels can build, and the fewest boards come first.

Recording:
- Its screen only opens once every step is ticked off.
- It takes from each slot of the job exactly what its boards used, or all that its reels hold if that's
  less, and the rest is what's unaccounted for. It changes no reel but a slot's own and its standbys.
- A slot's reels are used in order. The last that gave a part ends up in the slot, and those before it
  on the shelf with 0.
- It's never written while a scan is unsaved, or has been reported as lost.
- It's never written again while the program knows that an earlier try went through, or may have. That
  it finds this out is only tested, and a restart forgets it.

The proofs start at the rows that were read, and stop before anything is drawn or written. So these are
only tested:
- Reading the files, the command line and the number of boards built, including which spellings count
  as the same name.
- That each scan starts a save, what it writes, even if the disk or the power fails, and that a scan
  which the file has lost is reported. Also finding the rows that were deleted, and saving the others.
- That the finished screen reads the file each time it opens, and shows what the check found.
- What a recording writes and prints, that it's refused if the file has changed, and that all of it is
  saved, once, or none, even if the disk or the power fails or two terminals record at once.
- The order of splices that tie, and the mark on a reel that needs one. The splices and the recording
  are also compared with a model that places one part at a time.
- The time that each scan is given, including when it has to wait for a slow save, a stalled terminal
  or a program that's stopped.
- The search for fragments, and which reel and slot Enter and Ctrl-S pick. That includes whether a
  scanned reel is picked, and for which slot.
- That a repeat on the check screen doesn't open the order.
- That banks go by name where no other rule orders them. Of two banks that swap reels, the later name
  goes first.
- That Ctrl-P takes the slots by name, only works on the pick screen and writes nothing, and the counts
  in its notice. Its picks are also compared with a plain model.
- That going back with the same picks leaves the whole changeover as one walk.
- The keys, and the words on the screens, including the warnings. On generated lines, a simulated
  operator does just what the screen says, and is compared with a plain model after each scan.
- The built program, with 100,000 reels and 10,000 slots.

Three things are checked each time, as the program runs: that the job needs at least one slot, that a
pick or a standby is allowed, and that a save leaves a valid reels file.
