// Where a segment is in the input. Both count from 1.
pub data Place { segment: Int = 1, line: Int = 1 }

pub fn Place.describe(self) -> Text { "segment {@segment} (line {@line})" }
