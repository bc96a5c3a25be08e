// The harms that a right account rules out. They check the rules themselves, and not the code.
part of account

// True if the passage is a fair reason for this segment to be in the share.
spec fn explains(layout: Layout, codes: [LineCode], passage: Passage, written: Segment) -> Bool {
  match passage {
    :container(segments, _) => container.may_show(layout.container, codes, segments, written)
    :opener(segment) | :header(segment) => written == segment
    :omitted_header(_) | :omitted_total(_) => false
    :total(source) => any group in layout.groups {
      any total in group.totals { total.is_rewrite(written, source) }
    }
    :closer(source) => any group in layout.groups { group.closes.is_rewrite(written, source) }
  }
}

spec fn is_explained(layout: Layout, codes: [LineCode], account: [Item], written: Segment) -> Bool {
  any item in account { explains(layout, codes, item.passage, written) }
}

// Nothing is ever written but our own boxes, slots, the headers that the layout keeps, and
// trailers.
pub proof fn nothing_else_is_written(layout: Layout, codes: [LineCode], account: [Item]) {
  require is_right(layout, codes, account)

  claim every entry in output_of(account) { is_explained(layout, codes, account, entry.segment) }
  claim every header in waiting_after(account) {
    every segment in header { is_explained(layout, codes, account, segment) }
  }

  last = account.last() else return
  earlier = account[..account.size - 1]
  nothing_else_is_written(layout, codes, earlier)
  prove every entry in last.output { is_explained(layout, codes, account, entry.segment) } by {
    written_is_explained(layout, codes, earlier, last, entry)
  }
}

proof fn written_is_explained(
  layout: Layout,
  codes: [LineCode],
  earlier: [Item],
  item: Item,
  entry: Entry,
) {
  require is_written_right(layout, codes, earlier, item), item.output.has(entry)

  claim explains(layout, codes, item.passage, entry.segment)
    or any header in waiting_after(earlier) { header.has(entry.segment) }

  if item.passage is :container(segments, shown) {
    container.share_shows_no_more(layout.container, codes, segments, shown)
    written.container_adds_nothing(
      item.output,
      waiting_after(earlier),
      depth_after(earlier),
      layout.container,
      shown,
    )
  }
}

// Each of our boxes is in the output in one piece, after all that was written for earlier input.
pub proof fn our_box_arrives(layout: Layout, codes: [LineCode], account: [Item], at: Size) {
  require is_right(layout, codes, account), at < account.size

  claim output_of(account[..at + 1]).is_prefix_of(output_of(account))
  claim if account[at].passage is :container(segments, _)
      and container.is_clearly_ours(layout.container, codes, segments) {
    so_far = output_of(account[..at + 1])
    start = so_far.size - segments.size
    start >= output_of(account[..at]).size and written.is_run(so_far[start..], segments)
  }

  if at < account.size - 1 {
    our_box_arrives(layout, codes, account[..account.size - 1], at)
  }
}
