# carrier-share

Filters a container terminal's cargo messages down to one shipping line's boxes. The line's own
boxes are kept byte for byte. Any other box is reduced to an occupied slot, or dropped. A batch or a
voyage with nothing left in it disappears, and every trailer is recomputed. Given a roster, it does
that for every line in one run, and reports the boxes that reached nobody.

A batch's share is written when its last trailer has been checked, and takes about twice its size in
memory until then. A 24,000-box ship takes about a tenth of a second and a few megabytes.

## Running it
Build it with `stet build -o tmp/carrier-share`. Then:

    tmp/carrier-share --layout layouts/baplie.json --line MSK examples/stowage.edi
    tmp/carrier-share --layout layouts/coprar.json --line MSK --line MAEU --out tmp/msk.edi < examples/load-list.edi

In the first example, MSK's box of tea comes through whole, and CMA's reefer changes like this:

    LOC+147+0140284::5'                 LOC+147+0140284::5'
    FTX+AAA+++VACCINES'                 EQD+CN++45R1'
    MEA+VGM++KGM:21400'
    EQD+CN+CMAU7654327+45R1+++5'
    NAD+CZ+LIM PHARMA'
    NAD+CA+CMA:172:20'

A box is the line's only if it names an owner, every owner that it names is exactly one of the
`--line` codes, and it repeats none of the layout's `once` segments.

A UNA advice's fifth character, unless it's a space, is its batch's repetition separator. Each
repetition of the owner's element names an owner, even an empty one, so after `UNA:+.?*'` a box with
`NAD+CA+MSK:172:20*CMA:172:20` is neither line's. An address escapes the separator like any
delimiter. Everywhere else it's ordinary text.

It exits with 0 if the share is complete, even if it's empty, with 1 if the input is damaged or has
no batch, and with 2 for a wrong option, layout or file. Nothing of a refused batch is printed, but
earlier batches may have been, so **only the exit code says that a printed share is complete.** After
a failure, a file named by `--out` is left as it was.

Standard error has a warning for each box that names no owner, for each that names the line but isn't
clearly its own, and for each total weight that's far off. Those are for the terminal's operator, and
never quote the input.

The input's trailers are checked, even in a group that has nothing of the line's:
- A `{segments}` or `{children}` count is damage unless it's exactly what arrived, so it can't be
  empty. Leading zeros are fine.
- A `{containers}` count is damage only if it's more than arrived, since a sender may not count a
  cell with no equipment.
- A reference is damage if it isn't its header's. They're compared exactly, with escapes removed,
  unless one is empty.
- A total weight draws one warning, with a roster too, if what all the boxes under it weigh differs
  from it by more than 1% of that total. It's read as a weight is, in its `{unit}`, or in the unit of
  size 1 if that's missing or empty. Nothing is compared if it or any of those weights can't be read,
  as when the total has more than 6 decimal places.

## Sharing a ship among all its lines
    tmp/carrier-share --layout layouts/baplie.json --roster examples/roster.json --into tmp/shares examples/stowage.edi

`--roster` and `--into` go together, and never with `--line` or `--out`. The input may be a pipe. A
roster is a JSON list of one line or more:

    [{"name": "maersk", "codes": ["MSK", "MAEU"], "address": "MAEU"}]

| Field | Meaning |
|-|-|
| `name` | Lowercase ASCII letters, digits and hyphens. No two lines have the same one. |
| `codes` | One or more, as for `--line`. None is blank, and no two lines share one. |
| `address` | Optional: printable ASCII that replaces the `recipient` in the line's headers. The layout has to have one. |

The folder mustn't exist yet. It appears complete or not at all, with NAME.edi for each line whose
share isn't empty. Apart from its address, that's exactly what `--line` gives with the line's codes.
An address is escaped as each batch needs, and the input is refused if it has to be written in a batch
that has no escape for it. If any line's share is refused, the run exits with 1, and there's no folder
and no report. A wrong roster, or a folder that exists or can't be saved, exits with 2.

Once the folder is complete, the report is printed, with tabs between its fields. **It's for the
terminal's operator,** since it quotes the input.

    maersk      1
    cma-cgm     1
    (nobody)    1
    18          no-owner    0180186    TGHU1111119

It gives how many boxes each line got whole, and how many no line did. Each of those then has a row:
its first segment's number, the reason, its `labels`, and each owner that it names. Values are shown
without their escapes, and with `?` for each byte that isn't printable ASCII. Such boxes draw no
warnings, and leave the exit code at 0. The reason is the first of these that's true:

| Reason | Meaning |
|-|-|
| `no-owner` | It names none, or only empty ones. |
| `unknown-line` | None of its owners is on the roster. |
| `mixed-owners` | Its owners aren't all one line's. |
| `repeats` | It repeats a `once` segment. |

Eight lines take a little over half as long as eight runs. **All of the files are held in memory until
the input ends:** about 10 MB for a 24,000-box ship and eight lines.

## Layouts
A layout is a JSON file. layouts/ has one for BAPLIE stowage plans and one for COPRAR load lists.
**Check yours against your own messages:** it decides what's safe to show, and a header segment that
it keeps is kept whole. A total is always in the unit of size 1, and `{unit}` names that. A layout
that labels a total by a code or a `*` instead, as in `CNT+7:{weight}:TNE`, is valid, and **that label
is its author's to get right.** The BAPLIE layout reads kilograms, tonnes and pounds, and totals them
in kilograms. Nothing is rounded, so `LBR:44000` counts as 19958.06428, and a total can have up to 14
decimal places. A box's own segments keep the unit that they came in.

It describes segments by patterns, which always use `+` between elements and `:` between components.
`NAD+CA+{line}` matches a segment that has the codes NAD and CA in those places, whatever else it
has, and says where the owner is. Where a pattern writes a segment, `*` copies the input's value,
and everything that the pattern doesn't mention is left out. Every segment of the input has to match
something that the layout allows at that point, or the input is refused.

| Field | Meaning |
|-|-|
| `delimiters` | Optional: `component`, `element`, `decimal`, `release` (the escape, or null) and `terminator`. They default to `:+.?'`, and a UNA advice overrides them for its batch. |
| `groups` | The nested groups, outermost first. The last one holds the containers. |
| `container` | What a container is made of. |

| In a group | Meaning |
|-|-|
| `name` | What error messages call it. |
| `opens` | Its first segment. |
| `header`, `omit_from_header` | Optional: segments before its first child, to keep or else to leave out. |
| `totals` | Optional: segments after its last child, rewritten with `{children}` (the groups or containers directly in it), `{containers}` or `{weight}`. One with `{weight}` may have `{unit}`, once. That becomes the name of the unit of size 1 if the input has any value there, and is otherwise left empty. |
| `omit_from_totals` | Optional: other segments after its last child, to leave out. |
| `closes` | Its last segment, rewritten in the same way. It can also have `{segments}`, which counts from `opens` to `closes`, both included. |
| `reference` | Optional: where its first and last segments give its reference, as in `{"opens": "UNH+{reference}", "closes": "UNT++{reference}"}`. Each has `{reference}` once, no other name, and the same codes as the group's own pattern. |
| `recipient` | Optional: where a roster's address goes in its first segment, as in `UNB+++{recipient}`. It has `{recipient}` once, no other name, and the same codes as `opens`. It can't be in the same place as that segment's `reference`. Separators are added if the segment is too short. |

| In `container` | Meaning |
|-|-|
| `opens`, `holds` | Its first segment, and those that may follow. |
| `once` | Optional: segments that a box has at most once. A repeat means that two boxes have run together. |
| `owner` | Segments that name its owner, at `{line}`. |
| `after_owner` | Optional: once a box has had a segment that matches `owner`, each later one has to match one of these as well as `holds`, or the input is refused, whoever's box it is. An empty list allows none. **Without it, any order is allowed,** so a remark after the last box goes to that box's line. |
| `labels` | Optional: patterns such as `EQD+CN+{label}`, each with `{label}` once and no other name. Each makes a field of the report, from the box's first segment that matches, or else an empty one. |
| `weight` | Optional: segments that give its `{weight}`, and perhaps a `{unit}`. Only the first of these patterns that a box uses is counted. One with no `{unit}` isn't converted, so no code after its tag may name a listed unit whose size isn't 1. |
| `units` | Each unit's size in the totals' unit: a number above 0 that has no exponent and needs at most 8 decimal places. If a trailer has `{unit}`, exactly one has size 1 (or 1.0), and its name is letters and digits. |
| `slot` | Optional: another line's box that has a `position` is rewritten by the patterns in `keeps`, the first of which is for its opening segment. Other such boxes are dropped. |

## What's proved, and what's tested
Proved of a line's share, for every layout and every input that's accepted. src/account.stet states
the rules, and `Filter.feed` and `Filter.finish` claim them.
- The input has a batch, and every byte of it belongs to one box or one segment of a group, as the
  layout says.
- No group of the input closes with a reference other than the one that it opened with, if the layout
  says where they are and neither is empty.
- Every count of segments or children in the input's trailers is exactly what arrived in its group.
- No box has a segment after its owner that `after_owner` doesn't allow.
- A box is the line's exactly when it names an owner, names none but the line's codes, and repeats no
  `once` segment. Each repetition of an owner counts. The box is then written whole, byte for byte and
  in its order, under its headers.
- Any other box is written as its slot if the layout has one and the box has a position, and
  otherwise not at all. A slot has only the layout's codes and the values marked `*`.
- Nothing else is written but the header segments that the layout keeps, and trailers. A group's
  header is written only ahead of a box or a slot, and its trailers exactly if its header was.
- A trailer's counts are those of the segments, children and containers written in its group.
- A trailer's weight is the exact sum of the weights written in its group, and all of those could be
  read. A box's weights are its segments that match the first `weight` pattern that it uses, so a box
  that uses none adds nothing.
- Each weight is multiplied by its unit's size, and neither is rounded. **If its pattern has no
  `{unit}`, it isn't converted,** even if a code in it names a unit that the layout doesn't list.
- A number that can be read as a weight in one of the layout's units can be read in any smaller one.
  So whatever can be read in kilograms can be read in pounds.
- Where a trailer's pattern has `{unit}`, it names a unit of size 1 if the input had a value there,
  and otherwise nothing.
- An escaped terminator never ends a segment, and an escaped separator never ends a value. A value
  that's copied into a slot or a trailer keeps its escapes.
- Nothing of a batch leaves the filter until its last trailer has been accepted.
- A run succeeds only if nothing was refused and every group was closed.

Proved of a run with a roster, by the claims in src/distributor.stet, src/roster.stet and
src/main.stet:
- A roster that's accepted gives no code to two lines, so no box goes whole to two lines.
- Each line's share follows the rules above for its codes, apart from the address.
- A header that has a `recipient` gets the line's address there, as one value that no delimiter cuts,
  and keeps every other value. The address changes no other segment, and a line with no address keeps
  the input's.
- Each line's count is of the boxes that are written whole for it. Every other box is listed as
  nobody's, once and in order, by its first segment's number.
- The folder is saved only if nothing was refused and every group was closed, and only by the
  standard library's whole-or-nothing save. The report is printed only after that has succeeded.

The proofs stop there.
- They take the layout as given. They don't say that what it keeps is safe to show, or that a unit
  which it writes by a code or a `*` is the total's. A written trailer keeps its reference only if
  `closes` has a `*` there.
- They take the input as it arrived. So **it isn't proved that another line's cargo never appears:**
  the damage that's described below can make it part of one of the line's boxes.
- They don't cover reading the input, printing or saving the right bytes, or the exit code. A filter
  that refused everything would also meet them. All of that is tested.

Checked at run time: that a layout's fields and patterns make sense where they are.

Only tested, by examples, by a model on generated messages in five layouts, and on damaged input:
- that valid input is accepted, even with an unreadable weight that no written total includes
- the wording of refusals and warnings, and the segment that each points to
- reading a layout's JSON and its patterns, and refusing one that would keep what it says to omit,
  put an address in a reference's place, or leave a listed unit unconverted
- what may come ahead of a batch, which delimiters a UNA advice sets, and for how long
- refusing a trailer that counts more containers than arrived
- refusing a stray segment, or any run of segments that's lost or repeated, within a batch whose
  counts were right
- which total weights draw a warning
- that a loss from one group into another is refused, if their references differ
- that a total has no needless zeros
- that the command gives the filter the right layout, codes and input, writes what it returns, sets
  the exit code, and saves `--out` whole or not at all, and never over the input, unless that comes
  through a pipe
- that a line's file is byte for byte what `--line` gives apart from its address, and that a run is
  refused only if some line's share would be, or an address can't be escaped
- that an address adds no needless separators or escapes
- the other checks on a roster, and the report's reasons, labels, owners and printed form
- that the command shares all of the input, and saves each line's bytes under its name
- that the folder is complete or absent after a kill, a power loss, a failing disk or a second run at
  the same time

## Damage that can go unseen
Another line's cargo can run into one of our boxes, or into a header:
- If a terminator is lost within a line, two segments read as one.
- If a box's opening segment is lost, or changed to one that a box may hold, it reads as part of the
  box before it. That's seen at once only if the two name different owners, or between them repeat a
  `once` segment, or `after_owner` doesn't allow what follows.

A trailer's count or reference then shows the loss, and the input is refused before any of that batch
is written. **The cargo is still given away, with exit code 0,** in these cases:
- Segments are lost, repeated or added, and the counts still agree: the layout has none, or they were
  made after the damage, or as many segments were added as lost.
- A loss or a repeat joins the start of one voyage or batch to the end of another, the counts happen
  to be what arrived, and no reference shows it: the two are the same, as when a sender numbers every
  batch and voyage 1, or one is empty, or the layout has none.
- A change leaves a valid message, as when one of a box's two owners becomes a consignee.
- A segment is in the wrong box, at a point where the layout allows it. That's anywhere ahead of the
  owner, or after it for what `after_owner` lists. So with the supplied layouts, a customer's NAD that
  comes just ahead of its own box, or after the last one, goes to the line of the box before it. In
  BAPLIE, so do dangerous goods and their descriptions.

Other damage gives nothing away, but can leave a share short or wrong, also with exit code 0:
- A whole batch is lost or arrives twice, or the input is cut exactly between two batches. Nothing
  counts batches.
- A whole box, voyage or group is lost or arrives twice, and the counts still agree.
- A value is changed to another that's valid. A weight draws a warning only if that puts a total
  off by more than 1%.

## Limits
Each of these exits with 0, and draws no warning unless it says so.
- `cat plan | carrier-share … --out plan` **replaces the plan with one line's share,** since the
  command can't tell which file is behind a pipe.
- A `--line` code that matches no box, such as `msk` or `MSK,MAEU`, gives a share that's empty or has
  only slots. That still replaces `--out`.
- Only an advice sets a repetition separator. Without one, `NAD+CA+MSK:172:20*CMA:172:20` names just
  MSK.
- A slot's values aren't checked. With one `+` too many, `EQD+CN++CMAU7654327+45R1` shows another
  line's box number in place of its size.
- Each header segment is kept or omitted by itself. So a date that follows an omitted port is kept,
  and then follows the port before it.
- In the COPRAR layout, a box whose onward leg has a second `LOC+11` repeats a `once` segment, and is
  left off its line's load list. Only the operator is told.
- A box that states its weight twice by the same pattern, even in two units, weighs their sum. One
  whose weight matches no pattern weighs nothing. Either draws a warning only if that puts one of the
  input's totals off by more than 1%.
- A reference is one component, so `UNH+V1:A` may close with `UNT+23+V1:B`. Even if it closes with
  `V1:A`, the supplied layouts write just `V1` there.
- A batch's share isn't printed until the next batch begins or the input ends, so it waits on a pipe
  that stays open.
