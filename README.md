# kitting

A full-screen terminal for swapping reels on a surface-mount line. Find reels by typing pieces of
their part numbers, check the selection, and then follow a changeover order that walks each bank once
from left to right. Feeders that both jobs share stay put.

## Running it

    stet build
    cp sample/reels.csv tmp/reels.csv
    tmp/main tmp/reels.csv sample/job.csv --boards 250

1. **Pick.** Type `071k` and press Enter, and do the same for `106k`, `bss` and `tlv`. Spaces
   separate fragments. Up and Down choose among the matches, and Enter puts a picked reel back.
2. **Check.** Tab shows each slot with its reel, and warns of reels too short for the run. If the walk
   would reach a reel only after the slot that needs it, pick another, or take it off now and scan it.
3. **Change over.** Enter shows the order. Scan each step's reel, or type its label and Enter,
   starting with `R1005`. Scanners sometimes read twice, so for two seconds after a label ticks off a
   step, that label is ignored as a repeat.

Esc goes back to picking, and Ctrl-Q quits. When you return, the bank of your last step comes first if
it has steps left, unless it now needs a reel that's still in another bank. After a restart the order
is made afresh, so it may leave a half-done bank and come back to it.

## The files

Both are CSV with a header. The columns can be in any order, and others are ignored.

| File | Columns | Each row |
|-|-|-|
| Reels | `reel,part,quantity,bank,slot` | A reel's label, and where it is now. On the shelf, it has no bank or slot. |
| Job | `bank,slot,part,per_board` | A slot that the new job needs. Slot numbers rise from left to right. |

A job with no rows, as a failed export leaves, is refused.

Case and zeros at the front of a number don't count in a bank's name, so `01` and `1` are one bank,
as are `T02L` and `t2l`. There's no list of banks, so names that differ in any other way, such as `T2`
and `T-2`, are different banks.

**Each scan updates the bank and slot in the reels file,** so a restart or the next changeover
begins from the line as it is. Quantities are never changed. If a scan can't be saved, or someone
saves an older copy over it, the screen says so by the next scan, and the moves to enter by hand are
printed at exit.

## What's proved

The order:
- It visits each bank once, and never goes left within a bank. Reels that come off on the check screen
  aren't part of it, and going back to picking or restarting begins a new order.
- After going back, no other bank's step comes before one in the bank of the last step, unless that
  bank needs a reel that's still in another.
- Each step can be done when it's reached. None loads a full slot, or a reel that's still on the
  line, or takes off a reel that isn't there.
- It only takes off a reel that's in the way, or that's picked for another slot.
- When it's finished, every slot that the new job needs holds a reel with the right part.
- There's an order whenever every slot has a pick and some single walk, with the banks in any order,
  would reach each reel in time. Otherwise there's none, and each obstacle that's listed is real for
  the walk that the program chose.

Reels and scans:
- A feeder that has the same part and slot in both jobs is in no step, and nothing moves its reel,
  including a scan on the check screen. Once a reel is loaded, nothing moves that either.
- A reel is never assigned to two slots, or to a slot that needs another part.
- A scan ticks off the next step if it's that step's reel and isn't a repeat, and otherwise changes
  nothing. It moves that reel as the step says, and no other.
- A scan is a repeat exactly when its label ticked off a step at most two seconds before, even in an
  earlier order. So no label ticks off two steps within two seconds, by the times that it's given.
- On the check screen, a scan only takes off a reel that's listed as out of reach. Picking, and going
  from one screen to another, move no reel.
- Making the order and handling a scan can't panic. That doesn't cover drawing or saving.
- Each scan's move goes on the list to be saved. A save is given all that are due, and if it fails,
  they stay due and the problem is recorded.

Short reels:
- A row of the job needs its `per_board` times the number of boards, and a reel's shortfall is exactly
  what that exceeds its quantity by.
- The check screen's count and the changeover's list take in every picked or shared reel that's short,
  and no other, though the screen names only the first six. The notice for a reel that's picked or
  loaded is a warning exactly when it's short.

The proofs are about the line as the program knows it. They start at the rows that were read, and stop
before anything is drawn or written. So these are only tested:
- Reading the files and the command line, including which spellings count as the same name.
- That each scan starts a save, what it writes, even if the disk or the power fails, and that a scan
  which the file has lost is reported.
- The time that each scan is given, including when it has to wait for a slow save.
- The search, which reel and slot a key picks, and that banks otherwise go by name.
- That going back with the same picks leaves the whole changeover as one walk.
- The keys, and the words on the screens, including the warnings. On generated lines, a simulated
  operator does just what the screen says, and is compared with a plain model after each scan.
- The built program, with 100,000 reels and 10,000 slots.

Three things are checked at run time: that the job needs at least one slot, that a pick is allowed, and
that a save leaves a valid reels file.
