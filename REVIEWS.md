# Reviews

## 2027-01-07, at 92eec65

I read all of the program's code, and drove the built program in a terminal. I found two small bugs.
Neither loses a count or puts a wrong part in a slot, and nothing panicked.

What I tried:
- Ctrl-P with short reels, reels on the line, a search typed and a dialog open. A job of 75 slots with
  standbys, going back, splices and a recording. Screens from 1×1 to 132×50.
- Scans read twice or three times, ending in CR, LF or both, pasted, or holding a GS. Labels and
  searches with punctuation, other scripts and characters that don't show. Odd numbers of boards.
- Files with a BOM, CRLF, blank lines, ragged rows, quoted line breaks and repeated columns, and
  reached through a link or a pipe.
- The reels file cut short, deleted, edited and replaced by an older copy during a changeover. Two
  terminals recording at once, Ctrl-C, a closed terminal and a restart.
- 100,000 reels and 10,000 slots. Starting, Ctrl-P, a search and a saved scan each took about 0.2 s or
  less.

### Bugs

**1. Banks that swap reels are walked in reverse order of name.**

    reel,part,quantity,bank,slot        bank,slot,part,per_board
    R1,P,500,A,1                        A,1,Q,1
    R2,P,500,A,2                        B,1,P,1
    R3,Q,500,B,1                        B,2,P,1

With `--boards 100`, press Ctrl-P and Tab.
- Right: A and then B, with only R3 coming off beforehand. NOTES.md says "Banks that swap reels go by
  name", as does the owner's ticket in cf8d852.
- Seen: the check screen lists B before A, wants both R1 and R2 off beforehand, and says "R3 isn't a
  reel that has to come off first." The order is B-1, B-2, A-1. Likewise, if A needs a reel from B, B
  from C and C from A, it lists C, B, A.

The line still ends up right. That ticket also settled the rule "as the program works today", and a test
expects B first, so the owner may prefer to change the rule's words.

**2. A bank is saved in a spelling that neither file has.** The reels are `R1,P,500,Front,1`,
`R2,Q,500,,` and `R3,Z,1,Front,2`, and the job is `front,1,Q,1`. Press Ctrl-P, Tab and Enter, and scan R1
and R2.
- Right: R2 is in `Front`. NOTES.md says that a bank with several spellings "is shown and saved as it's
  first spelled in the reels file".
- Seen: it's shown and saved as `FRONT`, beside R3's `Front`. The program reads those as one bank, so
  it only matters to other tools that read the file.

### For the owner to decide

I saw each of these. Most are gaps that README.md or NOTES.md names, but they could hurt. Runs are of
100 boards.

1. **Should a take-off on the check screen start the two seconds?** R1 (P) is in A-2, and the job wants
   P in A-1. On the check screen, scan R1, press Enter and let R1 be read again, all within a second.
   It says "Finished", and the file has R1 in A-1, with the reel still in my hand. Three reads in a row
   do the same with no key pressed. Two reads only skip from the check screen to the order.
2. **Should a scan warn if the file now has another part or count for its reel?** After the order was
   made, I corrected R2's part in the file, and R3's count from 500 to 5. Both were loaded and saved
   with no warning, and it said "Finished. Every slot has the right part."
3. **Should the check screen point out a bank that no reel is on?** With R1 in bank `T2`, slot 1, and
   the job on `T-2`, I'm told to load R2 without taking R1 off. The file then has both in that slot.
4. **Should it point out mounted reels that the job doesn't mention?** A job file that's cut off at the
   end of a row looks whole. With only its first row left, a shared feeder, it's "Finished" at once.
5. **Is it safe to forget standbys at a restart, hours before the run is recorded?** R1 (100) is in A-1,
   the run takes 300, and R2 (500) was to be spliced on. Recording without adding R2 again warns of 200
   parts unaccounted for, but leaves R1 in A-1 with 0 and R2 on the shelf with 500. A restart also lets
   the same run be deducted twice, with no warning.
6. **Does anything write the reels file slowly, or hold it open?** I paused a writer at the end of a
   row, scanned a step, and let it finish. The rows that it wrote after the scan were lost, with no
   warning and exit code 0. A save also leaves a hard link to the file with the old contents.
7. **Should Ctrl-P look ahead?** With reels of 900 and 200, and slots that need 100 and then 500, it
   leaves the second slot 300 short, though swapping them covers both. It does warn.
