// The reasons for which input is refused. None of them holds anything from the input, so a message
// can't give away a line's cargo.
import ./segment { Place }

pub table Reason | message: Str {
  bad_advice     | "the UNA advice names delimiters that can't be told apart from the data"
  line_break     | "there's a line break inside the segment"
  cut_short      | "the input ends inside the segment"
  bad_weight     | "the weight is too large, or isn't a plain number of at most 6 decimal places"
  unknown_unit   | "the weight's unit isn't one of the layout's units"
}

pub data Damage { place: Place, reason: Reason }
