// What's said on standard error about input that isn't refused.
import ./container { Doubt }
import ./reader { Passage }
import ./segment { Place }

// Something that the operator should know, and that the share doesn't show.
pub data Warning { place: Place, concern: Concern }
pub type Concern = unclear_owner(Doubt) | miscounted

pub fn Concern.message(self) -> Text {
  match self {
    :unclear_owner(doubt) => "the box is treated as another line's, since {doubt.message}"
    :miscounted => "the trailer's segment count is wrong, so the input may be damaged"
  }
}

pub fn miscount(passage: Passage) -> Warning? {
  :closer(segment, true) = passage else return none
  Warning { place: segment.place, concern: :miscounted }
}
