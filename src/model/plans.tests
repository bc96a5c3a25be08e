// The layouts in which the model's messages are tried.
import ../helpers { baplie, coprar, in_any_order }
import ../layout { Layout }

// Which slots a layout has. A weighed one shows a box's declared weights, but no verified ones.
pub type Slots = no_slots | bare | weighed

// The two supplied layouts, and variations on the first. With groups, there are three levels.
pub table Plan    | slots: Slots | has_groups: Bool {
  stowage         | :bare        | false
  only_own_boxes  | :no_slots    | false
  weighed_slots   | :weighed     | false
  grouped_stowage | :weighed     | true
  load_list       | :no_slots    | true
}

pub fn Plan.layout(self, changes: [(Str, Str)] = []) -> Layout {
  slot = `{ "position": "LOC+147+{position}", "keeps": ["LOC+147+*::*", "EQD+CN++*"] }`
  weighed = (`"EQD+CN++*"`, `"EQD+CN++*", "MEA+WT++*:*"`)
  batch_end = `"UNZ++{reference}" }`
  grouped = batch_end
    + `}, { "name": "group", "opens": "UNG", `
    + `"reference": { "opens": "UNG+++++{reference}", "closes": "UNE++{reference}" }, `
    + `"closes": "UNE+{children}+*+{segments}:{containers}:{weight}:{unit}"`
  match self {
    :stowage => baplie(changes)
    :only_own_boxes => baplie([(slot, "null")] + changes)
    :weighed_slots => baplie([weighed] + changes)
    :grouped_stowage => baplie([weighed, (batch_end, grouped)] + changes)
    :load_list => coprar(changes)
  }
}

// Damage is tried on this, since after_owner would refuse most of it ahead of the other checks.
pub fn Plan.unordered_layout(self) -> Layout { in_any_order(@layout()) }

// The same, for a sender that counts no segments or children.
pub fn Plan.uncounted_layout(self) -> Layout {
  in_any_order(@layout([(`{segments}`, "*"), (`{children}`, "*")]))
}

// These are the tags of a box's first segment, of one that it has only once, and of its owner.
pub fn Plan.opener(self) -> Str {
  if self is :load_list { "EQD/CN" } else { "LOC/147" }
}

pub fn Plan.once(self) -> Str {
  if self is :load_list { "LOC/147" } else { "EQD/CN" }
}

pub fn Plan.owner(self) -> Str {
  if self is :load_list { "NAD/CF" } else { "NAD/CA" }
}
