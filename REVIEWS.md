# Reviews

## 2027-01-07, at 9f4e47c
One bug was found. Each case uses layouts/baplie.json and `--line MSK`, unless it says otherwise.

### Bug: input that repeats a stretch of a voyage gives away another line's cargo
**Input.** The example with its lines 10 to 14 sent twice, as when a transfer resumes too early.
Nothing is lost, and the sender's counts were right.

    f=examples/stowage.edi
    { head -n 14 $f; tail -n +10 $f; } | tmp/main --layout layouts/baplie.json --line MSK

**The right answer.** CMA's VACCINES doesn't reach MSK, as it wouldn't if the run exited with 1.
SPEC.md and rule 1 in NOTES.md say that another line's cargo never appears. README.md, as reviewed,
excepts only some losses and a change that leaves a valid message, and says that other damage gives
nothing away. This message isn't valid: it says `CNT+16:3` and `UNT+23`, and has 4 boxes and 28
segments.

**What it did.** It exits with 0, after a warning about the segment count. MSK's one box appears twice,
its total is `CNT+7:36500:KGM`, and the share's counts all agree, so MSK can't see the damage. The
second copy is:

    LOC+147+0140284::5'
    FTX+AAA+++VACCINES'
    MEA+VGM++KGM:18250'
    EQD+CN+MSKU1234565+22G1+++5'
    NAD+CA+MSK:172:20'

With the example roster, maersk.edi has VACCINES too. Of the 351 ways to repeat a run of the example's
lines, 21 give cargo away. NOTES.md says that a count that's too low is replaced, so here that rule
conflicts with rule 1.

### For the owner to decide
These follow the program's own rules, but could hurt a user. Each was seen, and exits with 0.
1. **Should a count that's missing or too low be refused?** A loss then gives cargo away, with only a
   warning. After `sed 's/UNT+23/UNT+/; 13d; 16d; 18d; /CNT/d'` on the example, MSK gets VACCINES and
   LIM PHARMA. A lost terminator does likewise.
2. **Should a layout be able to fix the order of a box's segments?** Whatever a box may hold joins the
   box before it, even after its owner. With the example's lines 13 and 14 swapped, MSK gets VACCINES.
   A remark for the whole voyage that follows its last box, such as `FTX+AAI+++CALL LIM PHARMA`, goes to
   that box's line. Neither draws a warning.
3. **Should a `weight` pattern be allowed to name its unit by a code?** With
   `"weight": ["MEA+VGM++KGM:{weight}", "MEA+VGM++LBR:{weight}"]`, a box of `LBR:44000` gives
   `CNT+7:44000:KGM`, with no warning, though `units` lists LBR.
4. **Should a weight that's stated in two units count twice?** One box with `MEA+VGM++KGM:19958` and
   `MEA+VGM++LBR:44000` gives `CNT+7:39916.06428:KGM`, with no warning.
5. **Should the input's own total weight be checked?** A box whose weight matches no pattern, such as
   `MEA+AAE+VGM+KGM:19958`, turns `CNT+7:19958:KGM` into `CNT+7:0:KGM`, with no warning. A weight that
   has lost a digit passes too.
6. **Should a repetition separator be understood?** After `UNA:+.?*'`, a box with
   `NAD+CA+MSK:172:20*CMA:172:20` goes whole to MSK, with no warning.
7. **Should `--out` replace a file when the input is a pipe?** `cat plan | … --out plan` replaces the
   plan with MSK's share, and every other line's data is gone.

The owner has already accepted that a total labeled by `*` can turn `CNT+7:9.5:TNE` into
`CNT+7:9500:TNE`.

### Tried, and found right
- The 24 given cases, and 2,500 generated inputs against an independent model, with `--line` and a
  roster. They had seven sets of delimiters, mixed units, totals at two depths, slots or none,
  escaped addresses, and cargo that looks like segments. Filtering a share again changed nothing.
- 10,000 of those with changed bytes: no panic. Two batches cut at every byte are refused, except
  right after a batch.
- The least and greatest weights in pounds, and 23 ways to write a unit's size.
- Links, named pipes, a socket, closed and full streams, odd names for lines and folders, and input
  that's replaced or cut short during a run.
- 60 kills around the saving of a folder, and 25 races of four runs for one folder.
- Size: 24,000 boxes take 0.06 s, or 5 s among 200 lines. 130 MB takes 2 s, or 11 s among eight lines.
  200,000 batches, or one box of 52 MB, take under 4 s.
