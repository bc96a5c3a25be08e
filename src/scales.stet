// Compares the input's own total weights with what all of its boxes weigh. A difference can be the
// only sign that the layout has missed a weight, or counted one twice.
import ./layout { Layout }
import ./passage { Passage, Trailer }
import ./warning { Warning }
import ./weight { Reading, Ticks }

pub type Scales {
  groups: List<Reading> = [],  // What each open group's boxes weigh so far, from the outermost.
}

pub fn Scales.new() -> Scales { Scales {} }

// Returns a warning if the passage is a trailer whose total weight is far off.
pub fn Scales.add(edit self, rules: Layout, passage: Passage) -> Warning? {
  match passage {
    :opener(_) => @groups.push(:exact(0))
    :container(segments) => {
      added = weight.of_container(rules.container, segments)
      for edit boxes in @groups { boxes.add(added) }
    }
    :total(trailer) => return compare(rules.container, trailer, @groups[@groups.size - 1])
    :closer(trailer) => {
      boxes = @groups.pop() else panic("a trailer comes inside a group")
      return compare(rules.container, trailer, boxes)
    }
    :header(_) | :omitted_header(_) | :omitted_total(_) => {}
  }

  none
}

fn compare(rules: layout.Container, trailer: Trailer, boxes: Reading) -> Warning? {
  :exact(weighed) = boxes else return none
  totals = weight.of_trailer(trailer.pattern, rules.units, trailer.segment)
  if not totals.any(total => is_far_off(total, weighed)) { return none }
  Warning { place: trailer.segment.place, concern: :wrong_weight }
}

fn is_far_off(total: Ticks, weighed: Ticks) -> Bool {
  claim result == not (total * 99 <= weighed * 100 <= total * 101)

  max(total - weighed, weighed - total) > total / 100
}
