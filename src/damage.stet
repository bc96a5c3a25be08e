// The reasons for which input is refused. None of them holds anything from the input, so a message
// can't give away a line's cargo.
import ./place { Place }

// Each `group` is a name from the layout, and an `address` is from the roster.
pub type Reason =
  | bad_advice
  | line_break
  | cut_short
  | lost
  | miscounted
  | after_owner
  | bad_weight
  | unknown_unit
  | no_escape(address: Text)
  | empty(group: Text)
  | spliced(group: Text)
  | outside(group: Text)
  | misplaced(group: Text)
  | no_trailer(group: Text)

pub fn Reason.message(self) -> Text {
  match self {
    :bad_advice => "the UNA advice names delimiters that can't be told apart from the data"
    :line_break => "there's a line break inside the segment"
    :cut_short => "the input ends inside the segment"
    :lost => "the trailer counts more than arrived, so some of the input may be lost"
    :miscounted => "the trailer's count isn't what arrived, so the input may be damaged"
    :after_owner => "the layout doesn't allow the segment after its box's owner"
    :bad_weight => "the weight is too large, or isn't a plain number of at most 6 decimal places"
    :unknown_unit => "the weight's unit isn't one of the layout's units"
    :no_escape(address) => "the address {address} needs an escape, and the input has none here"
    :empty(group) => "the input has no {group}"
    :spliced(group) =>
      "the trailer's reference isn't the {group}'s, so some of the input may be lost"
    :outside(group) => "the segment is outside any {group}"
    :misplaced(group) => "the layout doesn't allow the segment at this point in the {group}"
    :no_trailer(group) => "the input ends here, before the trailer that closes the {group}"
  }
}

pub data Damage { place: Place, reason: Reason }
