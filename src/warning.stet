// What's said on standard error about input that isn't refused.
import ./container { Doubt }
import ./place { Place }

// Something that the operator should know, and that the share doesn't show.
pub data Warning { place: Place, concern: Concern }
pub type Concern = unclear_owner(Doubt) | wrong_weight

pub fn Concern.message(self) -> Text {
  match self {
    :unclear_owner(doubt) => "the box is treated as another line's, since {doubt.message}"
    :wrong_weight => "the trailer's total weight is more than 1% off what its boxes weigh"
  }
}
