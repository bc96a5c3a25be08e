// Decides whose a container is, and what a line may see of it.
import ./layout
import ./pattern { first_match }
import ./segment { Segment }

// One of the codes by which the messages name the line. A blank one would claim unowned boxes.
pub type LineCode = Text where not it.is_blank(), "can't be blank"

pub table Doubt | message: Str {
  no_owner      | "it names no owner"
  mixed_owners  | "it names more than one owner"
  several_boxes | "it repeats a segment that a box has only once"
}

pub type Ownership = ours | theirs | unclear(Doubt)

// A later segment can contradict an earlier one, so this needs all of a container's segments.
pub fn ownership(rules: layout.Container, codes: [LineCode], segments: [Segment]) -> Ownership {
  var names_us = false, names_another = false, has_blank = false
  for segment in segments {
    for owner in rules.owner {
      if not owner.matches(segment) { continue }
      if names_one_of(owner, codes, segment) {
        names_us = true
      } else if owner.raw_value(:line, segment).is_empty() {
        has_blank = true
      } else {
        names_another = true
      }
    }
  }

  if not names_us {
    return if names_another { :theirs } else { :unclear(:no_owner) }
  }

  if names_another or has_blank { return :unclear(:mixed_owners) }

  // If a container's opening segment is lost, its cargo runs on from the container before it.
  if rules.once.any(once => segments.count(segment => once.matches(segment)) > 1) {
    return :unclear(:several_boxes)
  }

  :ours
}

fn names_one_of(owner: layout.Owner, codes: [LineCode], segment: Segment) -> Bool {
  codes.any(code => owner.value_is(:line, segment, code))
}

// What's written of a container. It has no segments if the container is dropped.
pub data Share { ownership: Ownership, segments: List<Segment> }

pub fn share(rules: layout.Container, codes: [LineCode], take segments: List<Segment>) -> Share {
  verdict = ownership(rules, codes, segments)
  if verdict is :ours { return Share { ownership: verdict, segments } }
  if rules.slot is some(slot) and is_stowed(slot, segments) {
    return Share { ownership: verdict, segments: reduce(slot, segments) }
  }

  Share { ownership: verdict, segments: [] }
}

fn is_stowed(slot: layout.Slot, segments: [Segment]) -> Bool {
  segments.any(segment => {
    slot.position.matches(segment) and not slot.position.raw_value(:position, segment).is_empty()
  })
}

fn reduce(slot: layout.Slot, segments: [Segment]) -> List<Segment> {
  var reduced = List<Segment>()
  for segment in segments {
    if first_match(slot.keeps, segment) is some(kept) { reduced.push(kept.rewrite(segment)) }
  }

  reduced
}
