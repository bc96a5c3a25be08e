# Notes

## Open questions about the spec
- **Does a slot count as something that survives?** Here it does, so a line gets a voyage on which
  it has no boxes, with every box as a slot. A layout with no `slot` gives it only its own voyages.
- **Which boxes are reduced, and which are dropped?** Here another line's box becomes a slot if the
  layout describes one and the box has a stowage position. Otherwise it's dropped.
- **Does "repairing" cover damaged input?** Here it covers what the filtering changes, and numbers in
  trailers, which are overwritten without being checked. A missing trailer, or a segment that has no
  place in the layout, is refused: a guess could put one line's cargo in another's box, or make
  half a message look whole.

## Rules that must always hold
1. Another line's customers and cargo descriptions never appear in my share.
2. A box whose ownership is unclear counts as someone else's.
3. Every box that's clearly mine reaches me whole, and in its order.
4. Every trailer's counts and weight total match the segments that were written.
5. A header is written only if something beneath it is, and then its trailer is too.
6. Escaped delimiters inside values survive unchanged.
7. A share of damaged input never passes for a complete one.
