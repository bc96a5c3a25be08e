import ./helpers { baplie }
import ./written { Role }

// The batch's header as it's sent, if the layout has this recipient.
fn sent(header: Str, address: Str?, recipient: Str = `UNB+++{recipient}`) -> Text {
  entry = Entry { segment: helpers.segment(header), role: :opens_group(0) }
  addressed(entry, baplie([(`UNB+++{recipient}`, recipient)]), address).bytes().utf8_lossy()
}

test "an address replaces one value, and every other byte stays" {
  expect sent("\u{FEFF}UNA:+.? '\nUNB+?A?+:2+B??+OLD?:?+:ZZZ::+1++'\r\n", "NEW")
    == "\u{FEFF}UNA:+.? '\nUNB+?A?+:2+B??+NEW:ZZZ::+1++'\r\n"
  expect sent("UNB+A:B:C+D'", "NEW", `UNB+*:{recipient}`) == "UNB+A:NEW:C+D'"
  expect sent("UNB+A+B+OLD'", none) == "UNB+A+B+OLD'"
}

test "separators are added if the segment is too short" {
  expect sent(each("UNB'", "UNB+'", "UNB++'", "UNB+++'"), "NEW") == "UNB+++NEW'"
  expect sent("UNB+A+D'", "NEW", `UNB+::{recipient}`) == "UNB+A::NEW+D'"
  expect sent("UNB'", "NEW", `UNB++:{recipient}`) == "UNB++:NEW'"
}

test "an address is escaped as its batch's delimiters need" {
  expect sent("UNB'", "A+:?'.>|!~ ") == "UNB+++A?+?:???'.>|!~ '"
  expect sent("UNA>|,! ~UNB~", "A+:?',>|!~") == "UNA>|,! ~UNB|||A+:?',!>!|!!!~~"
}

test "an address is refused if it needs an escape, and the batch has none" {
  address = each("A+B", "A:B", "A'")
  expect sent("UNA:+.  'UNB'", address) fails Damage { reason: :no_escape("{address}"), .. }
  expect sent("UNA:+.  'UNB+?+?+?'", "A? .") == "UNA:+.  'UNB+?+?+A? .'"
}

test "a repetition separator is escaped like any delimiter" {
  expect sent("UNA:+.?^'UNB+A^B++C^D'", "A*^") == "UNA:+.?^'UNB+A^B++A*?^'"
  expect sent("UNA:+. *'UNB'", "A*") fails Damage { reason: :no_escape("A*"), .. }
}

test "only a group that has a recipient gets the address" {
  header = helpers.segment("UNB+A+B+C'")
  role = each(Role.plain, Role.opens_group(1), Role.opens_container(2, :exact(0)))
  expect addressed(Entry { segment: header, role }, baplie(), "NEW") == header
}
