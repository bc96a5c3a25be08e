// Builds one line's share from the input's passages.
import ./account {
  Item, closed_part, depth_after, is_allowed, output_of, passages_of, waiting_after,
}
import ./container { LineCode }
import ./layout { Layout }
import ./passage { Passage }
import ./segment { Segment }
import ./warning { Warning }
import ./writer { Writer }
import ./written { Entry }

pub type Builder {
  pub readonly layout: read Layout,
  pub readonly codes: [LineCode],
  pub readonly writer: Writer,
  pub readonly account: ProofOnly<List<Item>> = proof_only([]),
}

// True if everything that's been written is what's right for the passages so far. A refusal can
// leave this false.
pub spec fn Builder.is_sound(self) -> Bool {
  account.is_right(@layout, @codes, @account)
    and @writer.taken + @writer.ready == output_of(@account)
    and @writer.waiting == waiting_after(@account)
    and @writer.depth() == depth_after(@passages())
}

pub spec fn Builder.passages(self) -> [Passage] { passages_of(@account) }

pub spec fn Builder.has_rules_of(self, before: Builder) -> Bool {
  identical(@layout, before.layout) and @codes == before.codes
}

pub fn Builder.new(layout: Layout, codes: [LineCode]) -> Builder {
  claim result.is_sound() and result.account.is_empty()
  claim identical(result.layout, layout) and result.codes == codes

  Builder { layout, codes, writer: Writer() }
}

// Removes and returns what's been written since the last call.
pub fn Builder.take_ready(edit self) -> List<Entry> {
  proved require @is_sound()
  claim @is_sound() and @has_rules_of(old self) and @account == old @account
  claim @writer.ready.is_empty() and @writer.taken == old @writer.taken + result

  @writer.take_ready()
}

// Writes what the line may see of the passage. Returns a warning if it's a box of unclear
// ownership.
pub fn Builder.add(edit self, take passage: Passage) -> Warning? {
  proved require @is_sound() and is_allowed(@layout, @passages(), passage)
  claim if succeeds { @is_sound() and @has_rules_of(old self) }
  claim if succeeds {
    (old @account).is_prefix_of(@account) and @writer.taken == old @writer.taken
  }

  claim if succeeds { @passages() == (old self).passages() + [old passage] }
  claim if succeeds and @writer.depth() > 0 { closed_part(@account) == closed_part(old @account) }

  rules = @layout.container
  var unclear: Warning? = none
  spec var shown: List<Segment> = []
  match take passage {
    :container(segments) => {
      place = segments[0].place
      share = container.share(rules, @codes, segments)
      if share.ownership is :unclear(doubt) {
        unclear = Warning { place, concern: :unclear_owner(doubt) }
      }

      spec shown = share.segments
      @writer.add_container(rules, take share.segments)
    }
    :opener(segment) => @writer.open_group(segment)
    :header(segment) => @writer.add_to_header(segment)
    :omitted_header(_) | :omitted_total(_) => {}
    :total(trailer) => @writer.add_total(rules, trailer.pattern, trailer.segment)
    :closer(trailer) => @writer.close_group(rules, trailer.pattern, trailer.segment)
  }

  spec item = Item { passage: old passage, shown, output: @writer.added_since(old @writer) }
  @account = proof_only(@account + [item])
  unclear
}
