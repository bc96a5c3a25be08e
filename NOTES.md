# Notes

## Open questions about the spec
None.

## Rules that must always hold
1. Another line's customers and cargo descriptions never appear in my share.
2. A box whose ownership is unclear counts as someone else's.
3. Every box that's clearly mine reaches me whole, and in its order.
4. Every trailer's counts and weight total match the segments that were written.
5. A header is written only if something beneath it is, and then its trailer is too.
6. Escaped delimiters inside values survive unchanged.
7. A share of input that was empty, cut short or refused never passes for a complete one.
8. Nothing of a batch is written if a group in it closes with another's reference.
9. Every total that's written is the exact sum of the weights written under it, in the unit that its
   `{unit}` names. A label that the layout writes by a code or a `*` is its author's to get right.
10. With a roster, every box is either whole in exactly one line's file, or listed as nobody's, and
    never both.
11. Apart from its address, a line's file is exactly what `--line` gives with its codes.
12. The folder appears complete or not at all, even if the run is killed.
13. Any number that can be read as a weight in kilograms can be read in pounds too.
14. Input that's all in kilograms and tonnes gives the same shares whether or not the layout lists
    pounds.
15. Nothing of a batch is written unless all its counts of segments and children are what arrived.
16. No box is written that has, after its owner, a segment that the layout doesn't allow there.
17. A box that names another line, even in a repetition, is never mine.

## Other rules
- A slot counts as surviving, so a line gets a voyage on which it has no boxes, with every box as a
  slot. A layout with no `slot` gives it only its own voyages.
- Another line's box becomes a slot only if it has a position. Otherwise it's dropped.
- A missing trailer, or a segment that has no place in the layout, is refused and never repaired.
- A count can be read only if it's all digits, with no sign, space or escape. A trailer that gives a
  count of segments or children twice has to have it right both times.
- A batch's share waits for its last trailer.
- A bundle is one container: two EQDs in one BAPLIE slot count once, and are never shown whole. So a
  sender whose `CNT+16` counts both is refused.
- A slot counts as a container in the trailers. Its weight counts only if the slot shows it.
- A total that the input doesn't have isn't added, and a recomputed number has no leading zeros.
- A box with no weight segment weighs nothing. A weight can be read if it's an unsigned number with
  the batch's decimal mark and at most 6 places, in one of the layout's units. It has to be below
  about 9.2 trillion, both as it's written and in the unit of size 1.
- A total is never rounded, so one that includes pounds can have up to 14 decimal places.
- A unit's size may have zeros past its 8th place, and has no upper limit. It's always written with a
  point, whatever the layout's decimal mark is.
- A `weight` pattern that names a unit of another size by a code is refused whatever the input is,
  and even if no trailer has a total weight.
- A weight that can't be read refuses the input only if a total that's written, at any depth, would
  include it. The refusal points to the first such weight in that total. Otherwise its box goes out
  as usual, with no warning.
- A box that repeats its weight pattern, as for gross and tare, weighs their sum.
- A segment that opens a child, closes the group or is a total is taken as that, even if `holds` or
  `header` matches it too.
- A segment that matches both what's kept (`header`, `holds`) and what's omitted is kept. So a layout
  is refused if that would be true of all that an omitted entry matches.
- `after_owner` applies after an empty owner too, and to a second owner. A segment that it doesn't
  allow is refused even if `omit_from_totals` matches it as well as `holds`. A null is like no field.
- White space after a terminator is kept with its segment. An unescaped line break inside a segment
  is refused, so a file that's wrapped at a fixed width has to be unwrapped first.
- Delimiters have to be distinct ASCII characters, and can't be letters, digits, spaces or line
  breaks, except that the terminator may be a line feed. The decimal mark is a point or a comma.
- The input may have several batches.
- `--out` can't name the layout or the input file, even on standard input. It can't tell which file
  is behind a pipe.
- A run that's killed or interrupted can leave a hidden temporary file beside `--out`, or a hidden
  folder beside `--into`. The next run that saves that folder removes it.
- A trailer that gives its total weight twice draws one warning if either is far off.
- A roster is refused for an empty name, an unknown field or a null `address`. A line may repeat one
  of its own codes. A space counts as printable.
- An address goes in every group that has a `recipient`. One that can't be escaped refuses the input
  only if that group's header is written to that line, and the refusal points to the header.
- A group's `recipient` is in its `reference`'s place, and so is refused, only if both the element and
  the component are the same.
- The folder that holds `--into` has to exist. A link at `--into` counts as existing, even if it
  leads nowhere. If every share is empty, the folder is made, and is empty.
- If the report can't be printed, the run exits with 2, and the complete folder stays.
- A segment that matches several `owner` patterns names an owner for each, in the layout's order.
  Each pattern's repetitions come together.
- If an `owner` pattern has a code in the same element as `{line}`, as `NAD+CA+{line}:172` does, the
  code may be in any repetition. Every repetition then names an owner, whether or not it has the code.
