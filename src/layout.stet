// The layout: which segments make up each group and container, and which of them may be written.
// README.md describes each field.
import json { Json }
import ./delimiters { Delimiters, is_alphanumeric }
import ./factor { Factor }
import ./pattern { Name, Pattern }
import ./segment { Position }

// A pattern that picks out whole segments. A * would suggest that it trims them, so it has none.
pub type Selector = Pattern
  where it.parts.all(part => part.value is :code(_)), "can have only codes"

pub type Total = Pattern
  where not it.names().is_empty() and it.names().all(name => is_total(name)),
    `must have {children}, {containers} or {weight}, and no other name but {unit}`,
    is_unit_in_place(it),
    `can have {unit} only once, and only with {weight}`

pub type Closer = Pattern
  where it.names().all(name => is_total(name) or name is :segments),
    `can have no names but {segments}, {children}, {containers}, {weight} and {unit}`,
    is_unit_in_place(it),
    `can have {unit} only once, and only with {weight}`

pub type Owner = Pattern where it.names() == [Name.line], `must have {line}, and no other name`
pub type Owners = List<Owner> where not it.is_empty(), "can't be empty"

pub type Weight = Pattern
  where it.names().filter(name => name is not :unit) == [Name.weight],
    `must have {weight}, and no other name but {unit}`

pub type Stowage = Pattern
  where it.names() == [Name.position], `must have {position}, and no other name`

pub type Reference = Pattern
  where it.names() == [Name.reference], `must have {reference} once, and no other name`

pub type Recipient = Pattern
  where it.names() == [Name.recipient], `must have {recipient} once, and no other name`

pub type Label = Pattern
  where it.names() == [Name.label], `must have {label} once, and no other name`

pub type Reduction = Pattern where it.names().is_empty(), "can have only codes and *"

fn is_total(name: Name) -> Bool { name is :children | :containers | :weight | :unit }

fn is_unit_in_place(trailer: Pattern) -> Bool {
  trailer.names().count(name => name is :unit) <= if trailer.has_name(:weight) { 1 } else { 0 }
}

// Where a group's first and last segments give its reference.
pub data References { opens: Reference, closes: Reference }

pub data Group {
  name: Text,
  opens: Selector,
  header: List<Selector> = [],
  omit_from_header: List<Selector> = [],
  totals: List<Total> = [],
  omit_from_totals: List<Selector> = [],
  closes: Closer,
  reference: References? = none,
  recipient: Recipient? = none,
}
  where not overrides(header, omit_from_header),
    "has an entry in omit_from_header that header would keep",
    reference is not some(pair)
      or (pair.opens.has_codes_of(opens) and pair.closes.has_codes_of(closes)),
    "has a reference whose patterns don't have the same codes as opens and closes",
    recipient is not some(pattern) or pattern.has_codes_of(opens),
    "has a recipient that doesn't have the same codes as opens",
    recipient is not some(pattern)
      or reference is not some(pair)
      or not overwrites(pattern, pair.opens), "has a recipient in the same place as its reference"

// An address there would leave the header with a reference that its trailer doesn't have.
fn overwrites(recipient: Recipient, reference: Reference) -> Bool {
  recipient.position_of(:recipient) == reference.position_of(:reference)
}

// What's kept is asked first, so an entry that it covers would look like a protection and be none.
fn overrides(kept: [Selector], omitted: [Selector]) -> Bool {
  omitted.any(entry => kept.any(keeper => keeper.covers(entry)))
}

pub data Slot { position: Stowage, keeps: List<Reduction> }

pub data Container {
  opens: Selector,
  holds: List<Selector>,
  once: List<Selector> = [],
  owner: Owners,
  after_owner: List<Selector>? = none,
  weight: List<Weight> = [],
  units: Map<Text, Factor> = Map(),
  slot: Slot? = none,
  labels: List<Label> = [],
}
  where slot is not some(rule) or begins_with(rule.keeps, opens),
    "has a slot whose first entry in keeps doesn't have the same codes as opens",
    not weight.any(way => hides_a_unit(way, units)),
    `has a weight with no {unit} that names a unit whose size isn't 1`

// Only {unit} converts a weight, so one whose unit is a code would be totaled as it's written.
fn hides_a_unit(way: Weight, units: Map<Text, Factor>) -> Bool {
  not way.has_name(:unit) and way.parts.any(part => {
    part.position != Position {}
      and part.value is :code(code)
      and units.get(code) is some(size)
      and not size.is_one()
  })
}

fn begins_with(keeps: [Reduction], opens: Pattern) -> Bool {
  keeps.first() is some(first) and first.has_codes_of(opens)
}

// The unit that totals are in, if there's exactly one, and its name can be written without escapes.
pub fn Container.total_unit(self) -> Text? {
  claim if result is some(name) {
    @units.get(name) is some(size)
      and size.is_one()
      and every byte in name.bytes { is_alphanumeric(byte) }
  }

  [name] =
    @units.keys().filter(unit => @units.get(unit) is some(size) and size.is_one()) else return none
  if name.is_empty() or not name.bytes.all(byte => byte.is_letter() or byte.is_digit()) {
    return none
  }

  name
}

// The groups are listed from the outermost, and the last one holds the containers.
pub data Layout { delimiters: Delimiters, groups: List<Group>, container: Container }
  where not groups.is_empty(), "needs at least one group",
    delimiters.are_usable(), "needs usable delimiters"

// A layout as it's written in its file.
data Source { delimiters: Marks = Marks {}, groups: List<Group>, container: Container }

type Mark = Text where it.size == 1, "must be one ASCII character"

data Marks {
  component: Mark = ":",
  element: Mark = "+",
  decimal: Mark = ".",
  release: Mark? = "?",
  terminator: Mark = "'",
}

Source is Json

pub data Invalid { message: Text }

pub fn parse(bytes: [u8]) -> Layout {
  Source { delimiters: marks, groups, container } = json.decode_strict<Source>(bytes) catch e {
    fail Invalid { message: "{e}" }
  }

  delimiters = Delimiters {
    component: marks.component[0],
    element: marks.element[0],
    decimal: marks.decimal[0],
    release: marks.release.map(mark => mark[0]),
    terminator: marks.terminator[0],
  }

  if not delimiters.are_usable() {
    fail Invalid { message: "the delimiters can't be told apart from the data" }
  }

  innermost = groups.last() else fail Invalid { message: "there has to be at least one group" }
  if overrides(container.holds, innermost.omit_from_totals) {
    fail Invalid { message: "omit_from_totals has an entry that the last container would hold" }
  }

  if container.weight.is_empty() and groups.any(group => group.has_in_trailer(:weight)) {
    fail Invalid { message: `a trailer has {weight}, but the container has no weight` }
  }

  if container.total_unit() is none and groups.any(group => group.has_in_trailer(:unit)) {
    fail Invalid {
      message: `a trailer has {unit}, so exactly one unit must have size 1, named by letters and digits`,
    }
  }

  Layout { delimiters, groups, container }
}

fn Group.has_in_trailer(self, name: Name) -> Bool {
  @closes.names().has(name) or @totals.any(total => total.names().has(name))
}
