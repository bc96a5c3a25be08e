// The harms that a right account rules out. They check the rules themselves, and not the code.
part of account

// True if the passage is a fair reason for this segment to be in the share.
spec fn explains(layout: Layout, codes: [LineCode], passage: Passage, written: Segment) -> Bool {
  match passage {
    :container(segments) => container.may_show(layout.container, codes, segments, written)
    :opener(segment) | :header(segment) => written == segment
    :omitted_header(_) | :omitted_total(_) => false
    :total(source) => any group in layout.groups {
      any total in group.totals { total.is_rewrite(written, source.segment) }
    }
    :closer(source) => any group in layout.groups {
      group.closes.is_rewrite(written, source.segment)
    }
  }
}

spec fn is_explained(layout: Layout, codes: [LineCode], account: [Item], written: Segment) -> Bool {
  any item in account { explains(layout, codes, item.passage, written) }
}

// Nothing is ever written but our own boxes, slots, the headers that the layout keeps, and
// trailers.
pub proof fn nothing_else_is_written(layout: Layout, codes: [LineCode], account: [Item]) {
  require is_right(layout, codes, account)

  claim every entry in output_of(account) { is_explained(layout, codes, account, entry.segment) }
  claim every header in waiting_after(account) {
    every segment in header { is_explained(layout, codes, account, segment) }
  }

  last = account.last() else return
  earlier = account[..account.size - 1]
  nothing_else_is_written(layout, codes, earlier)
  prove every entry in last.output { is_explained(layout, codes, account, entry.segment) } by {
    written_is_explained(layout, codes, earlier, last, entry)
  }
}

proof fn written_is_explained(
  layout: Layout,
  codes: [LineCode],
  earlier: [Item],
  item: Item,
  entry: Entry,
) {
  require is_allowed(layout, passages_of(earlier), item.passage)
  require is_written_right(layout, codes, earlier, item), item.output.has(entry)

  claim explains(layout, codes, item.passage, entry.segment)
    or any header in waiting_after(earlier) { header.has(entry.segment) }

  if item.passage is :container(segments) {
    container.share_shows_no_more(layout.container, codes, segments, item.shown)
    written.container_adds_nothing(
      item.output,
      waiting_after(earlier),
      depth_after(passages_of(earlier)),
      layout.container,
      item.shown,
    )
  }
}

// All that's written is whole segments.
pub proof fn output_is_whole(layout: Layout, codes: [LineCode], account: [Item]) {
  require is_right(layout, codes, account)

  claim every entry in output_of(account) { entry.segment.is_whole() }
  claim every header in waiting_after(account) {
    every segment in header { segment.is_whole() }
  }

  last = account.last() else return
  earlier = account[..account.size - 1]
  output_is_whole(layout, codes, earlier)
  prove every entry in last.output { entry.segment.is_whole() } by {
    written_is_explained(layout, codes, earlier, last, entry)
  }
}

// Each of our boxes is in the output in one piece, after all that was written for earlier input.
pub proof fn our_box_arrives(layout: Layout, codes: [LineCode], account: [Item], at: Size) {
  require is_right(layout, codes, account), at < account.size

  claim output_of(account[..at + 1]).is_prefix_of(output_of(account))
  claim if account[at].passage is :container(segments)
      and container.is_clearly_ours(layout.container, codes, segments) {
    so_far = output_of(account[..at + 1])
    start = so_far.size - segments.size
    start >= output_of(account[..at]).size and written.is_run(so_far[start..], segments)
  }

  if at < account.size - 1 {
    our_box_arrives(layout, codes, account[..account.size - 1], at)
  }
}

// True if the group that opens at `start` is still open at the end of the account.
spec fn stays_open(account: [Item], start: Size) -> Bool {
  start < account.size and every end in start + 1..=account.size {
    depth_after(passages_of(account[..end])) > depth_after(passages_of(account[..start]))
  }
}

// No group ends with another's reference. This pairs a trailer with its header by their depths
// alone, so it doesn't rest on the stack of openers that the rule and the code both keep.
pub proof fn no_group_is_spliced(layout: Layout, codes: [LineCode], account: [Item], start: Size) {
  require is_right(layout, codes, account), not account.is_empty()
  require stays_open(account[..account.size - 1], start)
  require depth_after(passages_of(account)) == depth_after(passages_of(account[..start]))

  claim account[start].passage is :opener(opener)
    and account[account.size - 1].passage is :closer(closer)
    and layout.groups.get(depth_after(passages_of(account))) is some(group)
    and not references_differ(group, opener, closer.segment)

  opener_is_kept(layout, codes, account[..account.size - 1], start)
}

proof fn opener_is_kept(layout: Layout, codes: [LineCode], account: [Item], start: Size) {
  require is_right(layout, codes, account), stays_open(account, start)

  claim openers_after(passages_of(account)).size == depth_after(passages_of(account))
  claim account[start].passage is :opener(opener)
    and openers_after(passages_of(account)).get(depth_after(passages_of(account[..start])))
      == opener

  earlier = account[..account.size - 1]
  each_open_group_has_an_opener(layout, codes, earlier)
  if start < earlier.size { opener_is_kept(layout, codes, earlier, start) }
}

proof fn each_open_group_has_an_opener(layout: Layout, codes: [LineCode], account: [Item]) {
  require is_right(layout, codes, account)

  claim openers_after(passages_of(account)).size == depth_after(passages_of(account))

  if not account.is_empty() {
    each_open_group_has_an_opener(layout, codes, account[..account.size - 1])
  }
}
