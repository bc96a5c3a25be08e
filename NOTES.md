# Notes

## Open questions about the spec
None.

## Rules that must always hold
1. Another line's customers and cargo descriptions never appear in my share.
2. A box whose ownership is unclear counts as someone else's. One that names another line, even in a
   repetition, is never mine.
3. Every box that's clearly mine reaches me whole, and in its order.
4. Every trailer's counts match the segments that were written, and its total is the exact sum of the
   weights written under it, in the unit that its `{unit}` names. A label that the layout writes by a
   code or a `*` is its author's to get right.
5. A header is written only if something beneath it is, and then its trailer is too.
6. Escaped delimiters inside values survive unchanged.
7. A share of input that was empty, cut short or refused never passes for a complete one.
8. Nothing of a batch is written if a group in it closes with another's reference, if a count of its
   segments or children isn't what arrived, or if a box in it has, after its owner, a segment that the
   layout doesn't allow there.
9. With a roster, every box is either whole in exactly one line's file, or listed as nobody's, and
   never both.
10. Apart from its address, a line's file is exactly what `--line` gives with its codes.
11. The folder appears complete or not at all, even if the run is killed.
12. Any number that can be read as a weight in kilograms can be read in pounds too.

## Other rules
### Segments
- White space after a terminator is kept with its segment. An unescaped line break inside a segment
  is refused, so a file that's wrapped at a fixed width has to be unwrapped first.
- Delimiters have to be distinct ASCII characters, and can't be letters, digits, spaces or line
  breaks, except that the terminator may be a line feed. The decimal mark is a point or a comma.
- A segment that opens a child, closes the group or is a total is taken as that, even if `holds` or
  `header` matches it too.
- A segment that matches both what's kept (`header`, `holds`) and what's omitted is kept. So a layout
  is refused if that would be true of all that an omitted entry matches.

### Owners
- A segment that matches several `owner` patterns names an owner for each, in the layout's order.
  Each pattern's repetitions come together.
- If an `owner` pattern has a code in the same element as `{line}`, as `NAD+CA+{line}:172` does, the
  code may be in any repetition. Every repetition then names an owner, whether or not it has the code.
- `after_owner` applies after an empty owner too, and to a second owner. A segment that it doesn't
  allow is refused even if `omit_from_totals` matches it as well as `holds`. A null is like no field.

### Trailers
- A count can be read only if it's all digits, with no sign, space or escape.
- A trailer that gives a count of segments or children twice has to have it right both times. Of two
  counts of containers, only the first is checked. Two total weights draw one warning if either is
  far off.
- A trailer with several faults is refused for a count that's too high, or else for its reference, or
  else for any other wrong count.
- A bundle is one container: two EQDs in one BAPLIE slot count once, and are never shown whole. So a
  sender whose `CNT+16` counts both is refused.
- A slot counts as a container. Its weight counts only if the slot shows it.
- A total that the input doesn't have isn't added.

### Weights
- A weight can be read if it's an unsigned number with the batch's decimal mark and at most 6 places,
  in one of the layout's units. It has to be below about 9.2 trillion, both as it's written and in the
  unit of size 1.
- A weight that can't be read refuses the input only if a total that's written, at any depth, would
  include it. The refusal points to the first such weight in that total. Otherwise its box goes out
  as usual, with no warning.
- A unit's size may have zeros past its 8th place, and has no upper limit. It's always written with a
  point, whatever the layout's decimal mark is.
- A `weight` pattern that names a unit of another size by a code is refused whatever the input is,
  and even if no trailer has a total weight.

### Rosters and files
- A roster is refused for an empty name, an unknown field or a null `address`. A line may repeat one
  of its own codes. A space counts as printable.
- An address goes in every group that has a `recipient`. If it can't be escaped, the refusal points to
  that group's header.
- A group's `recipient` is in its `reference`'s place, and so is refused, only if both the element and
  the component are the same.
- The folder that holds `--into` has to exist. A link at `--into` counts as existing, even if it
  leads nowhere. If every share is empty, the folder is made, and is empty.
- If the report can't be printed, the run exits with 2, and the complete folder stays.
- A run that's killed or interrupted can leave a hidden temporary file beside `--out`, or a hidden
  folder beside `--into`. The next run that saves that folder removes it.
