# Reviews

## 2027-01-07, at 92eec65

I read all of the program's code, and drove the built program in a terminal. I found two small bugs.
Neither loses a count or puts a wrong part in a slot, and nothing panicked.

What I tried:
- Ctrl-P with short reels, reels on the line, a search typed and a dialog open. A job of 75 slots with
  standbys, going back, splices and a recording. Screens from 1×1 to 132×50.
- Scans read twice or three times, ending in CR, LF or both, pasted, or holding a GS. Labels and
  searches with punctuation, other scripts and characters that don't show. Odd numbers of boards.
- Files with a BOM, CRLF, blank lines, ragged rows, quoted line breaks and repeated columns, and
  reached through a link or a pipe.
- The reels file cut short, deleted, edited and replaced by an older copy during a changeover. Two
  terminals recording at once, Ctrl-C, a closed terminal and a restart.
- 100,000 reels and 10,000 slots. Starting, Ctrl-P, a search and a saved scan each took about 0.2 s or
  less.

### Bugs

**1. Banks that swap reels are walked in reverse order of name.**

    reel,part,quantity,bank,slot        bank,slot,part,per_board
    R1,P,500,A,1                        A,1,Q,1
    R2,P,500,A,2                        B,1,P,1
    R3,Q,500,B,1                        B,2,P,1

With `--boards 100`, press Ctrl-P and Tab.
- Right: A and then B, with only R3 coming off beforehand. NOTES.md says "Banks that swap reels go by
  name", as does the owner's ticket in cf8d852.
- Seen: the check screen lists B before A, wants both R1 and R2 off beforehand, and says "R3 isn't a
  reel that has to come off first." The order is B-1, B-2, A-1. Likewise, if A needs a reel from B, B
  from C and C from A, it lists C, B, A.

The line still ends up right. That ticket also settled the rule "as the program works today", and a test
expects B first, so the owner may prefer to change the rule's words.

**2. A bank is saved in a spelling that neither file has.** The reels are `R1,P,500,Front,1`,
`R2,Q,500,,` and `R3,Z,1,Front,2`, and the job is `front,1,Q,1`. Press Ctrl-P, Tab and Enter, and scan R1
and R2.
- Right: R2 is in `Front`. NOTES.md says that a bank with several spellings "is shown and saved as it's
  first spelled in the reels file".
- Seen: it's shown and saved as `FRONT`, beside R3's `Front`. The program reads those as one bank, so
  it only matters to other tools that read the file.

### For the owner to decide

I saw each of these. Most are gaps that README.md or NOTES.md names, but they could hurt. Runs are of
100 boards.

1. **Should a take-off on the check screen start the two seconds?** R1 (P) is in A-2, and the job wants
   P in A-1. On the check screen, scan R1, press Enter and let R1 be read again, all within a second.
   It says "Finished", and the file has R1 in A-1, with the reel still in my hand. Three reads in a row
   do the same with no key pressed. Two reads only skip from the check screen to the order.
2. **Should a scan warn if the file now has another part or count for its reel?** After the order was
   made, I corrected R2's part in the file, and R3's count from 500 to 5. Both were loaded and saved
   with no warning, and it said "Finished. Every slot has the right part."
3. **Should the check screen point out a bank that no reel is on?** With R1 in bank `T2`, slot 1, and
   the job on `T-2`, I'm told to load R2 without taking R1 off. The file then has both in that slot.
4. **Should it point out mounted reels that the job doesn't mention?** A job file that's cut off at the
   end of a row looks whole. With only its first row left, a shared feeder, it's "Finished" at once.
5. **Is it safe to forget standbys at a restart, hours before the run is recorded?** R1 (100) is in A-1,
   the run takes 300, and R2 (500) was to be spliced on. Recording without adding R2 again warns of 200
   parts unaccounted for, but leaves R1 in A-1 with 0 and R2 on the shelf with 500. A restart also lets
   the same run be deducted twice, with no warning.
6. **Does anything write the reels file slowly, or hold it open?** I paused a writer at the end of a
   row, scanned a step, and let it finish. The rows that it wrote after the scan were lost, with no
   warning and exit code 0. A save also leaves a hard link to the file with the old contents.
7. **Should Ctrl-P look ahead?** With reels of 900 and 200, and slots that need 100 and then 500, it
   leaves the second slot 300 short, though swapping them covers both. It does warn.

## 2027-01-07, a second look, at 815527d

I read all of the program's code, and drove the built program where the review above didn't. I found
one bug, which needs a stalled terminal. Nothing panicked, and no count came out wrong. The code hasn't
changed since that review, so its bugs and questions are still open.

What I tried:
- 150 random lines, each taken through three jobs in a row, with the file compared to a separate model
  after every scan and recording. That came to 1,910 steps, 375 trips back to picking, 176 restarts after
  `kill -9`, 349 standbys and 296 recordings. Names held quotes and commas, and the columns were shuffled.
- Clicks, paging, the focus around the dialog, Ctrl-Z, signals with a scan unsaved, keys typed behind a
  recording, and a terminal that stops taking output.
- What spreadsheets write: `1.000`, `"4,200"`, `5.0`, `7" reel`, `,,,,`, semicolons, Latin-1 and UTF-16.
  Each was read rightly or refused. Escape codes in names, and part numbers that differ by one character.
- A limit on the file's size, a name of 254 characters, and the file's mode, owner and attributes after a
  save. Two terminals with different jobs. I ran as root, so I couldn't try a save that's denied.
- 100,000 reels, with 10,000 banks in a ring, or with one part in 10,000 slots. Each key took about 0.1 s
  or less, and typing a search of 20 characters took 0.6 s.

### Bug

**If the terminal stalls, a label that's read twice ticks off two steps.**

    reel,part,quantity,bank,slot        bank,slot,part,per_board
    R1,P,500,A,1                        A,2,P,1

With `--boards 100`, press Ctrl-P, Tab and Enter. Hold the terminal's output, by `tcflow(fd, TCOOFF)` on
the program's side of a pseudo-terminal. Send `R1` and Enter, and again 0.1 s later. Wait 3 s, and let the
output go with `TCOON`.
- Right: 1 of 2 done, "Ignored R1 as a repeat.", and R1 on the shelf in the file. NOTES.md's rule 9 says
  that a label read twice within two seconds never ticks off two steps, and another rule there says that
  time in which the program is busy doesn't count.
- Seen: "Finished. Every slot has the right part.", with no warning. The file has R1 in A-2, though the
  reel is still in my hand, and a scan can't be undone.

It happened every time with a stall of 2.5 s or more, unless both reads arrived in one piece, and not with
1.5 s. It also happens without `tcflow`, if the terminal just stops reading and its buffer fills during
the first read. On 80×24, that took 44 to 46 presses of the arrows, and no other count from 0 to 119.
So it should be rare, and most likely over a slow or stalling link.

### For the owner to decide

I saw each of these. The numbers follow on from the review above.

8. **Should "Finished" check the shared feeders against the file?** My job keeps R1 (P) in A-1, and loads
   R2 in A-2. While my order was open, a second terminal swapped R1 for R3 (S), and saved that. I scanned
   R2, and it said "Finished. Every slot has the right part." The file that it had just saved has S in
   A-1. NOTES.md says that others' edits aren't seen until a restart, but this one could build boards with
   the wrong part.
9. **Should one deleted row stop every later save?** R0 is in A-1 and is empty, and the stores delete its
   row after I've started. I take it off, and load R2 and R3. It warns "Not saved: reel R0 is no longer
   listed", but neither load is saved, and the run can't be recorded. At exit I'm told to enter all three
   moves by hand, including the deleted reel's.
10. **Should a scan on the pick screen be recognized as a label?** It's taken as a search and Enter, so
    it can change another reel's pick. Reel `1005` holds `RC0603FR-0710KL`, and reel `1006` holds
    `GRM1005C1H100J` and is picked, with a standby. Scanning `1005` gives "Put 1006 back, with 1 standby."
    With other counts, it replaced a full pick with a short one. The screen does say what it did.
11. **Should recording notice a corrected count on a reel that it thinks is empty?** R1 is in A-1 with 0,
    and during the run its count is corrected to 900. Recording 100 boards warns that 100 parts are
    unaccounted for, exits with 0, and leaves R1 with 900. Had it started with 1, it would be refused.
12. **Should a retried save overrule a correction by hand?** R1's take-off couldn't be saved, since the file
    had gone. The file was put back, with R1 entered in C-9. The next scan moved R1 to the shelf, with no
    warning. If the first save had worked, the same edit would be reported and kept.
13. **Should "Which slot" go by name?** It lists the slots as the files first mention them, such as B-2,
    A-10, A-2, while the list below it has A-2, A-10, B-2. So with all three short, Ctrl-S and Enter give
    the standby to B-2. NOTES.md only says "the first that's short".
