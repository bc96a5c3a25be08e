// Decides whose a container is, and what a line may see of it.
import ./layout
import ./owner { fits_owner, matches_owner, repeated_at, repeated_values, repetitions_in }
import ./pattern { first_fit, first_match }
import ./segment { Segment }

part proofs/container

// One of the codes by which the messages name the line. A blank one would claim unowned boxes.
pub type LineCode = Text where not it.is_blank(), "can't be blank"

// Why it's unclear whose a box is. The report gives the word, and a warning gives the message.
pub table Doubt | word: Str      | message: Str {
  no_owner      | "no-owner"     | "it names no owner"
  mixed_owners  | "mixed-owners" | "it names more than one owner"
  repeats       | "repeats"      | "it repeats a segment that a box has only once"
}

pub type Ownership = ours | theirs | unclear(Doubt)

pub spec fn is_clearly_ours(
  rules: layout.Container,
  codes: [LineCode],
  segments: [Segment],
) -> Bool {
  (any segment in segments { names_an_owner(rules, segment) })
    and (every segment in segments { names_only_us(rules, codes, segment) })
    and (every once in rules.once { segments.count(segment => once.fits(segment)) <= 1 })
}

pub spec fn names_an_owner(rules: layout.Container, segment: Segment) -> Bool {
  any owner in rules.owner { fits_owner(owner, segment) }
}

spec fn names_only_us(rules: layout.Container, codes: [LineCode], segment: Segment) -> Bool {
  every owner in rules.owner {
    if fits_owner(owner, segment) { finds_only_us(owner, codes, segment) }
  }
}

spec fn finds_only_us(owner: layout.Owner, codes: [LineCode], segment: Segment) -> Bool {
  line = owner.part_named(:line) else return false
  every index in 0..repetitions_in(segment, line.position.element) {
    is_our_code(codes, repeated_at(segment, line.position, index))
  }
}

spec fn is_our_code(codes: [LineCode], owner: [u8]) -> Bool {
  any code in codes { code.bytes == owner }
}

// A later segment can contradict an earlier one, so this needs all of a container's segments.
pub fn ownership(rules: layout.Container, codes: [LineCode], segments: [Segment]) -> Ownership {
  claim (result is :ours) == is_clearly_ours(rules, codes, segments)

  owners = owners_of(rules, segments)
  if not owners.any(owner => is_one_of(codes, owner)) {
    return if owners.all(owner => owner.is_empty()) { :unclear(:no_owner) } else { :theirs }
  }

  if not owners.all(owner => is_one_of(codes, owner)) { return :unclear(:mixed_owners) }

  // If a container's opening segment is lost, its cargo runs on from the container before it.
  if rules.once.any(once => segments.count(segment => once.matches(segment)) > 1) {
    return :unclear(:repeats)
  }

  :ours
}

// Returns each owner that the segments name, in order and without its escapes.
pub fn owners_of(rules: layout.Container, segments: [Segment]) -> List<List<u8>> {
  claim result.is_empty() == not any segment in segments { names_an_owner(rules, segment) }
  claim every codes: List<LineCode> {
    (every owner in result { is_our_code(codes, owner) })
      == every segment in segments { names_only_us(rules, codes, segment) }
  }

  var owners = List<List<u8>>()
  for segment in segments {
    for owner in rules.owner {
      if matches_owner(owner, segment) {
        owners.append(repeated_values(segment, owner.position_of(:line)))
      }
    }
  }

  owners
}

fn is_one_of(codes: [LineCode], owner: [u8]) -> Bool { codes.any(code => code.bytes == owner) }

// The rule for a container. It's true if `shown` is exactly what the line may see: all of it, its
// slot, or nothing.
pub spec fn is_share(
  rules: layout.Container,
  codes: [LineCode],
  segments: [Segment],
  shown: [Segment],
) -> Bool {
  opaque
  if is_clearly_ours(rules, codes, segments) { return shown == segments }
  slot = rules.slot else return shown.is_empty()
  if has_position(slot, segments) { is_slot(slot, segments, shown) } else { shown.is_empty() }
}

spec fn has_position(slot: layout.Slot, segments: [Segment]) -> Bool {
  any segment in segments {
    slot.position.fits(segment) and not slot.position.value_of(:position, segment).is_empty()
  }
}

// True if `shown` has a rewrite of each segment that the slot keeps, in order, and nothing else.
spec fn is_slot(slot: layout.Slot, segments: [Segment], shown: [Segment]) -> Bool {
  source = segments.last() else return shown.is_empty()
  earlier = segments[..segments.size - 1]
  kept = first_fit(slot.keeps, source) else return is_slot(slot, earlier, shown)
  shown.last() is some(written)
    and kept.is_rewrite(written, source)
    and is_slot(slot, earlier, shown[..shown.size - 1])
}

// What's written of a container. It has no segments if the container is dropped.
pub data Share { ownership: Ownership, segments: List<Segment> }

pub fn share(rules: layout.Container, codes: [LineCode], take segments: List<Segment>) -> Share {
  proved require every segment in segments { segment.is_whole() }
  claim is_share(rules, codes, old segments, result.segments)

  verdict = ownership(rules, codes, segments)
  if verdict is :ours { return Share { ownership: verdict, segments } }
  if rules.slot is some(slot) and is_stowed(slot, segments) {
    return Share { ownership: verdict, segments: reduce(slot, segments) }
  }

  Share { ownership: verdict, segments: [] }
}

fn is_stowed(slot: layout.Slot, segments: [Segment]) -> Bool {
  claim result == has_position(slot, segments)

  segments.any(segment => {
    slot.position.matches(segment) and slot.position.has_value(:position, segment)
  })
}

fn reduce(slot: layout.Slot, segments: [Segment]) -> List<Segment> {
  proved require every segment in segments { segment.is_whole() }
  claim is_slot(slot, segments, result)

  var reduced = List<Segment>()
  for segment in segments {
    if first_match(slot.keeps, segment) is some(kept) { reduced.push(kept.rewrite(segment)) }
  }

  reduced
}
