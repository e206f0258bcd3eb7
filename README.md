# kitting

This is a full-screen terminal program for swapping reels on a surface-mount line. You pick the reels
for the next job, and it gives you an order that walks each bank once, from left to right. Feeders that
both jobs share stay where they are. It keeps your file of reels up to date as you scan each step,
warns of reels that are too short, and afterward takes the run's parts off the counts.

## Running a changeover

The program changes the reels file, so this example works on a copy.

    stet build
    cp sample/reels.csv tmp/reels.csv
    tmp/main tmp/reels.csv sample/job.csv --boards 250

1. **Pick the reels.** Type `071k` and press Enter, and do the same for `106k`, `bss` and `tlv`. These
   are pieces of part numbers. Every slot now has a reel.
2. **Add a standby.** The screen says that A-2 is short. Type `104k`, press Down to select `R2006`, and
   press Ctrl-S. That reel will wait on the shelf to be spliced on.
3. **Check the selection.** Press Tab to see each slot with its reels, and then Enter for the order.
4. **Change over.** Do each step and scan its reel, or type its label and press Enter. The seven labels
   are `R1005`, `R1007`, `R2007`, `R1003`, `R2001`, `R2004` and `R1005` again. Scanners sometimes read
   twice, so for two seconds after a label moves its reel, it's ignored as a repeat. The finished
   screen says that every slot has the right part, and that A-2 needs a splice after 200 boards.
5. **Record the run.** Press Ctrl-R, type `240` for the boards that were built, and press Enter to
   preview the changes. Press Ctrl-R again to save them and exit. `R2006` is now in A-2 with 3,640 parts.

Esc cancels a recording, and otherwise goes back to picking. Ctrl-Q quits without changing any count.

On the pick screen, spaces separate the pieces of a search, and Enter on a pick or a standby puts it
back. You can also scan a reel to pick it, or press Ctrl-P to pick a reel for every slot that has none.
Ctrl-P takes the fullest free reel on the shelf if that holds enough, and otherwise the fullest on the
shelf or the line.

If the walk would only reach a reel after the slot that needs it, the check screen says so. Pick
another reel, or take that one off there and then, and scan it. NOTES.md has the finer rules.

## The files

Both files are CSV with a header. The columns can be in any order, and others are ignored.

| File | Columns | Each row |
|-|-|-|
| Reels | `reel,part,quantity,bank,slot` | A reel's label, and where it is now. On the shelf, it has no bank or slot. |
| Job | `bank,slot,part,per_board` | A slot that the new job needs. Slot numbers rise from left to right. |

A job with no rows is refused. Case and zeros at the front of a number don't count in a bank's name, so
`01` and `1` are one bank, as are `T02L` and `t2l`.

Each scan that moves a reel saves its bank and slot, and only recording a run changes quantities. Other
people's edits are kept. If a scan can't be saved, or someone saves an older copy over it, the screen
says so by the next scan, and the moves to enter by hand are printed at exit. If the finished screen
says that the file now differs for a slot, quit and start again.

## Limits

Picking by scanning:
- **A scan needs an empty search,** so press Esc first if anything is typed. A label that's added to
  other text, or isn't in the reels file, is taken as a search. Its Enter acts on the first match, and
  may put back another reel.
- **A scan while "Which slot" is open answers that question.** Its Enter takes the selected slot for the
  reel that was asked about, and the scanned reel isn't picked.
- **A label wins over a piece of a part number.** If `1005` is a label, Enter picks that reel, and the
  parts that contain 1005 are listed below it.

Changing over:
- **Only the reel is scanned,** so the program can't see which slot it really went in.
- **A real scan just after a delay may be ignored as a repeat.** Scan it again. The two seconds don't
  run while the terminal takes no output, a save is slow or the program is stopped.
- **Some delays can't be seen, and could let a repeat through.** The program misses a read that's held
  up in the scanner, the terminal or a network link, and a stop of less than a tenth of a second. It
  only sees a frozen screen once the terminal refuses its output, and SSH may go on taking that.
- **A restart makes the order afresh,** so it may leave a half-done bank and come back to it. It forgets
  the standbys too, so add them again before you record a run that used them.

The files:
- **A job file that's cut off at the end of a row looks whole.** Nothing points out the mounted reels
  that a job doesn't mention, so "every slot" only means the slots that it lists.
- **There's no list of banks,** so `T2` and `T-2` are taken for different banks.
- **Don't scan while another program is writing the reels file, or holds it open.** A save replaces the
  file, so rows that are written to the old one afterward are lost, with no warning. A hard link to the
  file keeps the old contents.
- **A save that's tried again overrules a correction by hand.** If a scan couldn't be saved, and someone
  then gives that reel another place in the file, the next save puts it where it was scanned, with no
  warning. Quit before you correct it.
- **Others' changes to a part or a count are only noticed** as the finished screen opens, and by a
  recording. The finished screen doesn't check again while it stays open.

Recording:
- **The program can't tell whether an earlier start recorded the same run.** If you record it again, its
  parts are deducted again.
- **Recording only checks the reels that it would change.** If a reel had 0 at the start, and its count
  has since been corrected, the run's parts are reported as unaccounted for and that count is left as
  it is. Restart before you record.

## What's proved

The proofs are about the line as the program knows it, from the rows that it read and the scans since.
They stop before anything is drawn or written. `stet prove --list-claims` lists the exact claims.

- **The order** visits each bank once, and never goes left within a bank. Take-offs on the check screen
  aren't part of it. After going back, the bank of the last step comes first, unless it needs a reel
  that's still in another. Standbys never change the order.
- **Each step** can be done when it's reached, and only takes off a reel that's in the way or picked for
  another slot. After the last, every slot of the job holds the right part. There's an order exactly
  when every slot has a pick, and some walk could reach each reel before it's needed.
- **No pick or scan moves a shared feeder,** or a reel that has been loaded. A reel never serves two
  slots, or a slot that needs another part. A standby is always on the shelf, and holds some parts.
- **A scan** ticks off the next step if it's that step's reel and isn't a repeat, and otherwise moves
  nothing. On the check screen, it only takes off a reel that the walk would reach too late. No label
  moves its reel twice within two seconds, by the program's own clock. Making the order and handling
  those scans can't panic.
- **Picking** moves no reel. Enter on a reel that was found by its label changes no other pick or
  standby. Ctrl-P gives each slot the best free reel that the earlier slots left, undoes nothing, and
  warns exactly when a slot is left or a new pick is short.
- **The warnings** count every slot whose reel and standbys hold too few parts, and no other. The splices
  are just those that the planned run reaches, each after the right number of boards.
- **No save skips a scan.** One that isn't written is noted as a failure and is in the next save, unless
  its reel is on the shelf and has no row.
- **The finished screen's check** finds just the slots whose reel or standby differs in the rows that it
  read. It never agrees while a scan is known to be unsaved or lost, and it writes nothing.
- **A recording** takes from each slot exactly what its boards used, or all that its reels hold if that's
  less. It uses them in order, and changes no other reel. It's never written before the last step, while
  a scan is known to be unsaved or lost, or if an earlier try is known to have gone through or may have.

The program checks three more things each time, as it runs: that the job needs at least one slot, that
a pick or a standby is allowed, and that a save leaves a valid reels file.

## What's only tested

Everything else is only tested, by `stet test --scripts`. That includes:

- Reading the files, the command line and the boards built, and which spellings are the same name.
- What each save and recording writes, even if the disk or the power fails or two terminals save at
  once, and noticing a lost scan, a deleted row or a recording that went through after all.
- That each scan starts a save, that the finished screen reads the file each time it opens, and that a
  recording is refused if the file has changed.
- The clock that times scans, and that a repeat on the check screen doesn't open the order.
- The search, which reel and slot Enter, Ctrl-S and a scan pick, and the order of Ctrl-P's slots.
- The order of banks and splices that no other rule decides, and that going back with the same picks
  leaves the whole changeover as one walk.
- The keys and the words on the screens, including the warnings. A simulated operator obeys the screen
  on generated lines, and Ctrl-P, the splices and the recording are compared with plain models.
- The built program, with 100,000 reels and 10,000 slots.
