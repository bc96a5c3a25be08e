// What follows from `is_share` for each segment that's shown, for the account's proofs of harm.
part of container

// True if `written` is part of our own box, or has only what the layout's slot keeps of a segment.
pub spec fn may_show(
  rules: layout.Container,
  codes: [LineCode],
  segments: [Segment],
  written: Segment,
) -> Bool {
  if is_clearly_ours(rules, codes, segments) { return segments.has(written) }
  rules.slot is some(slot) and is_slot_segment(slot, segments, written)
}

spec fn is_slot_segment(slot: layout.Slot, segments: [Segment], written: Segment) -> Bool {
  any source in segments {
    any kept in slot.keeps { kept.fits(source) and kept.is_rewrite(written, source) }
  }
}

pub proof fn share_shows_no_more(
  rules: layout.Container,
  codes: [LineCode],
  segments: [Segment],
  shown: [Segment],
) {
  require is_share(rules, codes, segments, shown)

  claim every written in shown { may_show(rules, codes, segments, written) }

  if rules.slot is some(slot) and is_slot(slot, segments, shown) {
    slot_shows_no_more(slot, segments, shown)
  }
}

proof fn slot_shows_no_more(slot: layout.Slot, segments: [Segment], shown: [Segment]) {
  require is_slot(slot, segments, shown)

  claim every written in shown { is_slot_segment(slot, segments, written) }

  source = segments.last() else return
  kept = if first_fit(slot.keeps, source) is none { shown } else { shown[..shown.size - 1] }
  slot_shows_no_more(slot, segments[..segments.size - 1], kept)
}
