# Reviews
The bug below is fixed, and the owner has settled all 15 questions. README.md says what holds today.

## 2027-01-07, again, at 175335b
No new bug was found. Each case uses `--line MSK`, with the layout for its example: `$f` is
examples/stowage.edi, and `$g` is examples/load-list.edi.

### The earlier review's bug is still there, and is wider than it says
It needs no repeated stretch, and COPRAR has it too. One stray segment is enough: after
`sed "19i FTX+AAA+++WINE'" $g`, MSK's box has CMA's WINE. And with lines 7 to 12 of `$f` sent twice, MSK
gets the header's remark about LIM PHARMA, which the layout omits. Both have too low a segment count,
so they should give nothing away, but exit with 0 after a warning. Try a fix on these too.

### For the owner to decide
These go on from the earlier review's seven. Each was seen, and exits with 0.

8. **Should a voyage that arrives twice be refused?** `{ head -n 21 $g; tail -n +11 $g; }` has V2 twice,
   and a `UNE` that counts too few. MSK is told twice to load its box, the count is made to agree, and
   there's no warning, since only a segment count draws one.
9. **Should what follows an omitted header segment go with it?** A header with `LOC+9+SGSIN`,
   `LOC+7+NLRTM` and `DTM+132:20270201:102` loses the second. Rotterdam's date then follows Singapore,
   with no warning.
10. **Should COPRAR's `once` have `LOC+11`?** A box of MSK's with `LOC+11+NLRTM`, and then an onward leg
    of `TDT+30++8` and `LOC+11+DEDUI`, is left off its load list. Only the operator is warned.
11. **Should a code that matches no box draw a warning?** `--line msk` or `--line MSK,MAEU` on `$g`
    empties `--out`, and says nothing.
12. **Should a slot's values be checked?** With one `+` too many, `EQD+CN++CMAU7654327+45R1` shows MSK
    the number of CMA's box in place of its size, with no warning.
13. **Should a share wait for the next batch to begin?** On a pipe that stays open, as in
    `{ cat $g; sleep 4; }`, a complete batch's share isn't printed until more input comes, or it ends.
14. **Should a reference be a whole element?** `UNH+V1:A` may close with `UNT+23+V1:B`. If it closes
    with `V1:A`, the share's trailer has just `V1`, which no longer matches its header.
15. **Is it enough that README.md warns of a loss between batches with the same references?** If a
    sender numbers every batch and voyage 1, a loss from the end of MSK's box to just after CMA's owner
    in the next batch gives MSK `NAD+CZ+LIM PHARMA`. The counts can agree, and then there's no warning.

Question 6 touches addresses too: after `UNA:+.?*'`, the address `MSK*SIN` is written with no escape.

### Tried, and found right
- 20,000 random layouts of one to six groups, whose patterns overlap. The 16,600 that were valid all
  agreed with an independent model, on 5,100 shares and 11,500 refusals. None panicked. An X12 layout
  with a roster worked too.
- 95,000 damaged copies of the two examples, mostly with no line breaks: a byte changed or added, a
  stretch lost, zeroed or repeated, a stray segment, and a transfer that starts over. None panicked,
  and only the bug and question 12 gave anything away.
- Signals between two batches, a connection that's reset, a limit on file size, streams that don't
  block, input at an offset, and output that's appended to the input.
- Pipes as the layout and roster, names that are long or not UTF-8, other spellings of the input as
  `--out`, a link in the hidden folder's place, umasks, and 25 races of four runs for one `--out`.
- Size: a million header segments, or 300,000 owners, totals or voyages, take under 4 s. 24,000 boxes
  take 3 s among eight lines of 500 codes each, and 23 s and 600 MB among 600 lines.

## 2027-01-07, at 9f4e47c
One bug was found. Each case uses layouts/baplie.json and `--line MSK`, unless it says otherwise.

### Bug: input that repeats a stretch of a voyage gives away another line's cargo
**Input.** The example with its lines 10 to 14 sent twice, as when a transfer resumes too early.
Nothing is lost, and the sender's counts were right.

    f=examples/stowage.edi
    { head -n 14 $f; tail -n +10 $f; } | tmp/main --layout layouts/baplie.json --line MSK

**The right answer.** CMA's VACCINES doesn't reach MSK, as it wouldn't if the run exited with 1.
SPEC.md and rule 1 in NOTES.md say that another line's cargo never appears. README.md, as reviewed,
excepts only some losses and a change that leaves a valid message, and says that other damage gives
nothing away. This message isn't valid: it says `CNT+16:3` and `UNT+23`, and has 4 boxes and 28
segments.

**What it did.** It exits with 0, after a warning about the segment count. MSK's one box appears twice,
its total is `CNT+7:36500:KGM`, and the share's counts all agree, so MSK can't see the damage. The
second copy is:

    LOC+147+0140284::5'
    FTX+AAA+++VACCINES'
    MEA+VGM++KGM:18250'
    EQD+CN+MSKU1234565+22G1+++5'
    NAD+CA+MSK:172:20'

With the example roster, maersk.edi has VACCINES too. Of the 351 ways to repeat a run of the example's
lines, 21 give cargo away. NOTES.md says that a count that's too low is replaced, so here that rule
conflicts with rule 1.

### For the owner to decide
These follow the program's own rules, but could hurt a user. Each was seen, and exits with 0.
1. **Should a count that's missing or too low be refused?** A loss then gives cargo away, with only a
   warning. After `sed 's/UNT+23/UNT+/; 13d; 16d; 18d; /CNT/d'` on the example, MSK gets VACCINES and
   LIM PHARMA. A lost terminator does likewise.
2. **Should a layout be able to fix the order of a box's segments?** Whatever a box may hold joins the
   box before it, even after its owner. With the example's lines 13 and 14 swapped, MSK gets VACCINES.
   A remark for the whole voyage that follows its last box, such as `FTX+AAI+++CALL LIM PHARMA`, goes to
   that box's line. Neither draws a warning.
3. **Should a `weight` pattern be allowed to name its unit by a code?** With
   `"weight": ["MEA+VGM++KGM:{weight}", "MEA+VGM++LBR:{weight}"]`, a box of `LBR:44000` gives
   `CNT+7:44000:KGM`, with no warning, though `units` lists LBR.
4. **Should a weight that's stated in two units count twice?** One box with `MEA+VGM++KGM:19958` and
   `MEA+VGM++LBR:44000` gives `CNT+7:39916.06428:KGM`, with no warning.
5. **Should the input's own total weight be checked?** A box whose weight matches no pattern, such as
   `MEA+AAE+VGM+KGM:19958`, turns `CNT+7:19958:KGM` into `CNT+7:0:KGM`, with no warning. A weight that
   has lost a digit passes too.
6. **Should a repetition separator be understood?** After `UNA:+.?*'`, a box with
   `NAD+CA+MSK:172:20*CMA:172:20` goes whole to MSK, with no warning.
7. **Should `--out` replace a file when the input is a pipe?** `cat plan | … --out plan` replaces the
   plan with MSK's share, and every other line's data is gone.

The owner has already accepted that a total labeled by `*` can turn `CNT+7:9.5:TNE` into
`CNT+7:9500:TNE`.

### Tried, and found right
- The 24 given cases, and 2,500 generated inputs against an independent model, with `--line` and a
  roster. They had seven sets of delimiters, mixed units, totals at two depths, slots or none,
  escaped addresses, and cargo that looks like segments. Filtering a share again changed nothing.
- 10,000 of those with changed bytes: no panic. Two batches cut at every byte are refused, except
  right after a batch.
- The least and greatest weights in pounds, and 23 ways to write a unit's size.
- Links, named pipes, a socket, closed and full streams, odd names for lines and folders, and input
  that's replaced or cut short during a run.
- 60 kills around the saving of a folder, and 25 races of four runs for one folder.
- Size: 24,000 boxes take 0.06 s, or 5 s among 200 lines. 130 MB takes 2 s, or 11 s among eight lines.
  200,000 batches, or one box of 52 MB, take under 4 s.
