# kitting

A full-screen terminal for swapping reels on a surface-mount line. Find reels by typing pieces of
their part numbers, check the selection, and then follow a changeover order that walks each bank once
from left to right. Feeders that both jobs share stay put.

## Running it

    stet build
    cp sample/reels.csv tmp/reels.csv
    tmp/main tmp/reels.csv sample/job.csv --boards 250

1. **Pick.** Type `071k` and press Enter, and do the same for `106k`, `bss` and `tlv`. Spaces
   separate fragments. Up and Down choose among the matches, and Enter puts a picked reel back.
2. **Check.** Tab shows each slot with its reel, and warns of reels too short for the run. If the walk
   would reach a reel only after the slot that needs it, pick another, or take it off now and scan it.
3. **Change over.** Enter shows the order. Scan each step's reel, or type its label and Enter,
   starting with `R1005`.

Esc goes back to picking, and Ctrl-Q quits.

## The files

Both are CSV with a header. The columns can be in any order, and others are ignored.

| File | Columns | Each row |
|-|-|-|
| Reels | `reel,part,quantity,bank,slot` | A reel's label, and where it is now. On the shelf, it has no bank or slot. |
| Job | `bank,slot,part,per_board` | A slot that the new job needs. Slot numbers rise from left to right. |

**Each scan updates the bank and slot in the reels file,** so a restart or the next changeover begins
from the line as it is. Quantities are never changed.

## What's proved

- An order visits each bank once, and never goes left within a bank.
- No step touches a feeder that has the same part and slot in both jobs, and no scan moves its reel.
- When the order is finished, every slot that the new job needs holds a reel with the right part.
- A reel is never assigned to two slots, or to a slot that needs another part.
- A scan ticks off the next step if it's that step's reel, and otherwise changes nothing.
- A reel's shortfall is exactly what a slot's count for the run exceeds its quantity by.

That a step can be done, so that no full slot is loaded and no reel is loaded while it's still on the
line, is checked on every scan. It's also tested by acting out generated orders on a plain model.

The rest is only tested: that a complete selection gets an order, the choice of bank order, the
search, working out the run's counts, reading and saving the files, and the screens with their
warnings. The built program is tested with 100,000 reels and 10,000 slots.
