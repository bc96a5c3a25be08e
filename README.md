# carrier-share

A ship carries containers, or boxes, for several shipping lines, and the terminal's cargo messages
describe them all. Each line may see only its own. This command reads those messages and writes one
line's **share** of them. That line's boxes are kept byte for byte, every other box is reduced to an
occupied slot or dropped, and the counts and totals are worked out again to match. It can also write
every line's share in one run.

## Getting one line's share
Build the command, and run it on the sample stowage plan, which has three boxes:

    stet build -o tmp/carrier-share
    tmp/carrier-share --layout layouts/baplie.json --line MSK examples/stowage.edi

It prints MSK's share:

    UNA:+.? '
    UNB+UNOA:2+SGSIN+LINES+270107:0900+B1'
    UNH+V1+BAPLIE:D:95B:UN:SMDG22'
    BGM++PLAN1+9'
    TDT+20+012W+++CMA:172:20+++9000001:146:11:STRAITS STAR'
    LOC+5+SGSIN:139:6'
    LOC+147+0100282::5'
    FTX+AAA+++O?'NEIL?'S TEA?: GREEN ?+ BLACK'
    MEA+VGM++KGM:18250'
    EQD+CN+MSKU1234565+22G1+++5'
    NAD+CA+MSK:172:20'
    LOC+147+0140284::5'
    EQD+CN++45R1'
    LOC+147+0180186::5'
    EQD+CN++42G1'
    CNT+16:3'
    CNT+7:18250:KGM'
    UNT+16+V1'
    UNZ+1+B1'

Each `LOC+147` begins a box. MSK's box of tea has come through whole. Of CMA's box of vaccines, only
its position and its size are left. The third box names no owner, so it's reduced too, and the command
says so on standard error:

    carrier-share: segment 18 (line 19): the box is treated as another line's, since it names no owner

The command takes these arguments, and exits with one of three codes.

| Argument | Meaning |
|-|-|
| `--layout FILE` | The JSON file that describes the messages. See [Layouts](#layouts). |
| `--line CODE` | A code by which the messages name the line. Repeat it if the line has several. |
| `--out FILE` | Optional: saves the share there instead of printing it. After a failure, the file is left as it was. It can't be the layout or the input file, even one on standard input. |
| `FILE` | The messages. If it's left out, or is `-`, they're read from standard input. |

| Exit code | Meaning |
|-|-|
| 0 | The share is complete, even if it's empty. |
| 1 | The input is refused, because it's damaged or is empty. |
| 2 | An option, the layout or a file is wrong. |

Part of a share may have been printed before the input is refused, so **only the exit code says that
a printed share is complete.**

## The words used here
- A **segment** is one record, such as `NAD+CA+MSK:172:20'`. It ends in a terminator, `'`. Its
  **elements** are separated by `+`, and their **components** by `:`. An **escape**, `?`, makes the
  next character ordinary text.
- A **group** is a run of segments that begins with a **header** and ends with **trailers**, which
  count or weigh what's in it. A voyage is a group of boxes.
- A **batch** is the outermost group, from `UNB` to `UNZ` in the example. The input may have several.
- An **advice** is the optional `UNA:+.? '` ahead of a batch. It sets that batch's delimiters.
- A **slot** is what's left of another line's box. In the example, that's its position and its size.
- A **layout** says which segments make up a group or a box, and which of them may be shown.

## What a share has in it
A box is the line's only if it names an owner, every owner that it names is exactly one of the
`--line` codes, and it repeats none of the layout's `once` segments. Any other box becomes a slot if
the layout has slots and the box has a position, and is otherwise dropped. A group disappears if it
has no box or slot left in it, so with slots, a line also gets the voyages on which it has no boxes.

Standard error has a warning for each box that names no owner, for each that names the line but isn't
clearly its own, and for each total weight that's far off. Those are for the terminal's operator, and
never quote the input.

## Sharing a ship among all its lines
Given a **roster** of lines, the command saves each one's share in a new folder:

    tmp/carrier-share --layout layouts/baplie.json --roster examples/roster.json --into tmp/shares examples/stowage.edi

That makes tmp/shares/maersk.edi and tmp/shares/cma-cgm.edi, and then prints a report, with tabs
between its fields:

    maersk	1
    cma-cgm	1
    (nobody)	1
    18	no-owner	0180186	TGHU1111119

`--roster` and `--into` go together, and never with `--line` or `--out`. The input may be a pipe. A
roster is a JSON list of one line or more:

    [{"name": "maersk", "codes": ["MSK", "MAEU"], "address": "MAEU"}]

| Field | Meaning |
|-|-|
| `name` | Lowercase ASCII letters, digits and hyphens. No two lines have the same one. |
| `codes` | One or more, as for `--line`. None is blank, and no two lines share one. |
| `address` | Optional: printable ASCII that replaces the `recipient` in the line's headers. The layout has to have one. |

The folder mustn't exist yet. It appears complete or not at all, with NAME.edi for each line whose
share isn't empty. Apart from its address, that's exactly what `--line` gives with the line's codes.
An address is escaped as each batch needs, and the input is refused if it has to be written in a batch
that has no escape for it. If any line's share is refused, the run exits with 1, and there's no folder
and no report. A wrong roster, or a folder that exists or can't be saved, exits with 2.

The report is printed once the folder is complete. **It's for the terminal's operator,** since it
quotes the input. It gives how many boxes each line got whole, and how many no line did. Each of those
then has a row: its first segment's number, the reason, its `labels`, and each owner that it names.
Values are shown without their escapes, and with `?` for each byte that isn't printable ASCII. Such
boxes draw no warnings, and leave the exit code at 0. The reason is the first of these that's true:

| Reason | Meaning |
|-|-|
| `no-owner` | It names none, or only empty ones. |
| `unknown-line` | None of its owners is on the roster. |
| `mixed-owners` | Its owners aren't all one line's. |
| `repeats` | It repeats a `once` segment. |

## What's proved, and what's tested
`stet prove --thorough` checks the proofs, and `stet test --thorough --scripts` runs the tests.

These things are proved of a line's share, for every layout and every input that's accepted.
src/account.stet states the rules, and `Filter.feed` and `Filter.finish` claim them.
- The input has a batch, and every byte of it belongs to one box or one segment of a group, as the
  layout says.
- No group of the input closes with a reference other than the one that it opened with, if the layout
  says where they are and neither is empty.
- Every count of segments or children in the input's trailers is exactly what arrived in its group.
- No box has a segment after its owner that `after_owner` doesn't allow.
- A box is the line's exactly when it names an owner, names none but the line's codes, and repeats no
  `once` segment. Each repetition of an owner counts. The box is then written whole, byte for byte and
  in its order, under its headers.
- Any other box is written as its slot if the layout has one and the box has a position, and
  otherwise not at all. A slot has only the layout's codes and the values marked `*`.
- Nothing else is written but the header segments that the layout keeps, and trailers. A group's
  header is written only ahead of a box or a slot, and its trailers exactly if its header was.
- A trailer's counts are those of the segments, children and containers written in its group.
- A trailer's weight is the exact sum of the weights written in its group, and all of those could be
  read. A box's weights are its segments that match the first `weight` pattern that it uses, so a box
  that uses none adds nothing.
- Each weight is multiplied by its unit's size, and neither is rounded. **If its pattern has no
  `{unit}`, it isn't converted,** even if a code in it names a unit that the layout doesn't list.
- A number that can be read as a weight in one of the layout's units can be read in any smaller one.
  So whatever can be read in kilograms can be read in pounds.
- Where a trailer's pattern has `{unit}`, it names a unit of size 1 if the input had a value there,
  and otherwise nothing.
- An escaped terminator never ends a segment, and an escaped separator never ends a value. A value
  that's copied into a slot or a trailer keeps its escapes.
- No segment of a slot or a trailer ends in an empty element, nor any of its elements in an empty
  component.
- Nothing of a batch leaves the filter until its last trailer has been accepted.
- A run succeeds only if nothing was refused and every group was closed.

These are proved of a run with a roster, by the claims in src/distributor.stet, src/roster.stet and
src/main.stet:
- A roster that's accepted gives no code to two lines, so no box goes whole to two lines.
- Each line's share follows the rules above for its codes, apart from the address.
- A header that has a `recipient` gets the line's address there, as one value that no delimiter cuts,
  and keeps every other value. The address changes no other segment, and a line with no address keeps
  the input's.
- Each line's count is of the boxes that are written whole for it. Every other box is listed as
  nobody's, once and in order, by its first segment's number.
- The folder is saved only if nothing was refused and every group was closed, and only by the
  standard library's whole-or-nothing save. The report is printed only after that has succeeded.

The proofs stop there.
- They take the layout as given. They don't say that what it keeps is safe to show, or that a unit
  which it writes by a code or a `*` is the total's. A written trailer keeps its reference only if
  `closes` has a `*` there.
- They take the input as it arrived. So **it isn't proved that another line's cargo never appears:**
  the damage that's described below can make it part of one of the line's boxes.
- They don't cover reading the input, printing or saving the right bytes, or the exit code. A filter
  that refused everything would also meet them. All of that is tested.

Every run checks that its layout's fields and patterns make sense where they are.

The rest is only tested. The tests use examples, damaged input, and a simple model of the command on
generated messages in five layouts (src/model/). They cover:
- that valid input is accepted, even with an unreadable weight that no written total includes
- the wording of refusals and warnings, and the segment that each points to
- reading a layout's JSON and its patterns, and refusing one that would keep what it says to omit,
  put an address in a reference's place, or leave a listed unit unconverted
- what may come ahead of a batch, which delimiters a UNA advice sets, and for how long
- refusing a trailer that counts more containers than arrived
- refusing a stray segment, or any run of segments that's lost or repeated, within a batch whose
  counts were right
- which total weights draw a warning, and the order of the warnings
- that a loss from one group into another is refused, if their references differ
- that a total has no needless zeros
- that the command gives the filter the right layout, codes and input, writes what it returns, sets
  the exit code, and saves `--out` whole or not at all, and never over the input, unless that comes
  through a pipe
- that a line's file is byte for byte what `--line` gives apart from its address, and that a run is
  refused only if some line's share would be, or an address can't be escaped
- that an address adds no needless separators or escapes
- the other checks on a roster, and the report's reasons, labels, owners and printed form
- that the command shares all of the input, and saves each line's bytes under its name
- that the folder is complete or absent after a kill, a power loss, a failing disk or a second run at
  the same time

## Layouts
A layout is a JSON file. layouts/ has one for BAPLIE stowage plans and one for COPRAR load lists.
**Check yours against your own messages:** it decides what's safe to show, and a header segment that
it keeps is kept whole.

A layout describes segments by patterns, which always use `+` between elements and `:` between
components. `NAD+CA+{line}` matches a segment that has the codes NAD and CA in those places,
whatever else it has, and says where the owner is. Where a pattern writes a segment, `*` copies the
input's value, and everything that the pattern doesn't mention is left out. Every segment of the
input has to match something that the layout allows at that point, or the input is refused.

| Field | Meaning |
|-|-|
| `delimiters` | Optional: `component`, `element`, `decimal`, `release` (the escape, or null) and `terminator`. They default to `:+.?'`, and a UNA advice overrides them for its batch. |
| `groups` | The nested groups, outermost first. The last one holds the containers. |
| `container` | What a container is made of. |

| In a group | Meaning |
|-|-|
| `name` | What error messages call it. |
| `opens` | Its first segment. |
| `header`, `omit_from_header` | Optional: segments before its first child, to keep or else to leave out. |
| `totals` | Optional: segments after its last child, rewritten with `{children}` (the groups or containers directly in it), `{containers}` or `{weight}`. One with `{weight}` may have `{unit}`, once. That becomes the name of the unit of size 1 if the input has any value there, and is otherwise left empty. |
| `omit_from_totals` | Optional: other segments after its last child, to leave out. |
| `closes` | Its last segment, rewritten in the same way. It can also have `{segments}`, which counts from `opens` to `closes`, both included. |
| `reference` | Optional: where its first and last segments give its reference, as in `{"opens": "UNH+{reference}", "closes": "UNT++{reference}"}`. Each has `{reference}` once, no other name, and the same codes as the group's own pattern. |
| `recipient` | Optional: where a roster's address goes in its first segment, as in `UNB+++{recipient}`. It has `{recipient}` once, no other name, and the same codes as `opens`. It can't be in the same place as that segment's `reference`. Separators are added if the segment is too short. |

| In `container` | Meaning |
|-|-|
| `opens`, `holds` | Its first segment, and those that may follow. |
| `once` | Optional: segments that a box has at most once. A repeat means that two boxes have run together. |
| `owner` | Segments that name its owner, at `{line}`. |
| `after_owner` | Optional: once a box has had a segment that matches `owner`, each later one has to match one of these as well as `holds`, or the input is refused, whoever's box it is. An empty list allows none. **Without it, any order is allowed,** so a remark after the last box goes to that box's line. |
| `labels` | Optional: patterns such as `EQD+CN+{label}`, each with `{label}` once and no other name. Each makes a field of the report, from the box's first segment that matches, or else an empty one. |
| `weight` | Optional: segments that give its `{weight}`, and perhaps a `{unit}`. Only the first of these patterns that a box uses is counted. One with no `{unit}` isn't converted, so no code after its tag may name a listed unit whose size isn't 1. |
| `units` | Each unit's size in the totals' unit: a number above 0 that has no exponent and needs at most 8 decimal places. If a trailer has `{unit}`, exactly one has size 1 (or 1.0), and its name is letters and digits. |
| `slot` | Optional: another line's box that has a `position` is rewritten by the patterns in `keeps`, the first of which is for its opening segment. Other such boxes are dropped. |

A total weight is always in the unit of size 1, and `{unit}` names that. A layout that labels a total
by a code or a `*` instead, as in `CNT+7:{weight}:TNE`, is valid, and **that label is its author's to
get right.** The BAPLIE layout reads kilograms, tonnes and pounds, and totals them in kilograms.
Nothing is rounded, so `LBR:44000` counts as 19958.06428, and a total can have up to 14 decimal
places. A box's own segments keep the unit that they came in.

## How the input is checked
Input is refused, and never repaired, if a group has no closing trailer, or the layout has no place
for a segment. A batch's share is written only when its last trailer has been checked, so nothing of a
refused batch is printed. Trailers are checked even in a group that has nothing of the line's:
- A count of a group's segments, or of the children directly in it, is damage unless it's exactly what
  arrived, so it can't be empty. Leading zeros are fine.
- A count of containers is damage only if it's more than arrived, since a sender may not count a cell
  with no equipment.
- A reference, which names a group in both its header and its trailer, is damage if the two differ.
  They're compared exactly, with escapes removed, unless one is empty.
- A total weight draws one warning, with a roster too, if what all the boxes under it weigh differs
  from it by more than 1% of that total. It's read as a weight is, in its `{unit}`, or in the unit of
  size 1 if that's missing or empty. Nothing is compared if it or any of those weights can't be read,
  as when the total has more than 6 decimal places.

## Several owners in one element
The fifth character after an advice's `UNA`, unless it's a space, is its batch's **repetition
separator.** Each repetition of the owner's element names an owner, even an empty one, so after
`UNA:+.?*'` a box with `NAD+CA+MSK:172:20*CMA:172:20` is neither line's. An address escapes the
separator like any delimiter. Everywhere else it's ordinary text.

## Speed and memory
One line's share of a 24,000-box ship takes less than a tenth of a second and a few megabytes. A
batch's share takes about twice its size in memory until it's written.

A roster of eight lines takes about half as long as eight runs. **All of its files are held in
memory until the input ends,** which is about 10 MB for that ship.

## Damage that can go unseen
Another line's cargo can run into one of our boxes, or into a header:
- If a terminator is lost within a line, two segments read as one.
- If a box's opening segment is lost, or changed to one that a box may hold, it reads as part of the
  box before it. That's seen at once only if the two name different owners, or between them repeat a
  `once` segment, or `after_owner` doesn't allow what follows.

A trailer's count or reference then shows the loss, and the input is refused before any of that batch
is written. **The cargo is still given away, with exit code 0,** in these cases:
- Segments are lost, repeated or added, and the counts still agree: the layout has none, or they were
  made after the damage, or as many segments were added as lost.
- A loss or a repeat joins the start of one voyage or batch to the end of another, the counts happen
  to be what arrived, and no reference shows it: the two are the same, as when a sender numbers every
  batch and voyage 1, or one is empty, or the layout has none.
- A change leaves a valid message, as when one of a box's two owners becomes a consignee.
- A segment is in the wrong box, at a point where the layout allows it. That's anywhere ahead of the
  owner, or after it for what `after_owner` lists. So with the supplied layouts, a customer's NAD that
  comes just ahead of its own box, or after the last one, goes to the line of the box before it. In
  BAPLIE, so do dangerous goods and their descriptions.

Other damage gives nothing away, but can leave a share short or wrong, also with exit code 0:
- A whole batch is lost or arrives twice, or the input is cut exactly between two batches. Nothing
  counts batches.
- A whole box, voyage or group is lost or arrives twice, and the counts still agree.
- A value is changed to another that's valid. A weight draws a warning only if that puts a total
  off by more than 1%.

## Limits
Each of these exits with 0, and draws no warning unless it says so.
- `cat plan | carrier-share … --out plan` **replaces the plan with one line's share,** since the
  command can't tell which file is behind a pipe.
- A `--line` code that matches no box, such as `msk` or `MSK,MAEU`, gives a share that's empty or has
  only slots. That still replaces `--out`.
- Only an advice sets a repetition separator. Without one, `NAD+CA+MSK:172:20*CMA:172:20` names just
  MSK.
- A slot's values aren't checked. With one `+` too many, `EQD+CN++CMAU7654327+45R1` shows another
  line's box number in place of its size.
- Each header segment is kept or omitted by itself. So a date that follows an omitted port is kept,
  and then follows the port before it.
- In the COPRAR layout, a box whose onward leg has a second `LOC+11` repeats a `once` segment, and is
  left off its line's load list. Only the operator is told.
- A box that states its weight twice by the same pattern, even in two units, weighs their sum. One
  whose weight matches no pattern weighs nothing. Either draws a warning only if that puts one of the
  input's totals off by more than 1%.
- A reference is one component, so `UNH+V1:A` may close with `UNT+23+V1:B`. Even if it closes with
  `V1:A`, the supplied layouts write just `V1` there.
- A batch's share isn't printed until the next batch begins or the input ends, so it waits on a pipe
  that stays open.
