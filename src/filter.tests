import ./damage { Damage }
import ./helpers { baplie, coprar, filtered, in_any_order, load_list }
import ./place { Place }

const ours = "LOC+147+1'FTX+AAA+++TEA'MEA+WT++KGM:10'EQD+CN+MSKU1+22G1'NAD+CA+MSK'"
const theirs = "LOC+147+2'FTX+AAA+++GOLD'MEA+WT++KGM:700'EQD+CN+CMAU1+45G1'NAD+CA+CMA'"
const their_slot = "LOC+147+2'EQD+CN++45G1'"
const unstowed = "LOC+147'FTX+AAA+++GOLD'MEA+WT++KGM:700'NAD+CA+CMA'"

fn batch(voyage: Str) -> Text { "UNB+A'UNH+7'{voyage}UNT+{voyage.count("'") + 2}+7'UNZ+1+B'" }
fn output(input: Str) -> Text { filtered(input).output }

test "boxes are kept, reduced or dropped, and the trailers follow" {
  expect output(batch("BGM'{theirs}{ours}{unstowed}CNT+16:3'CNT+7:1410:KGM'"))
    == "UNB+A'UNH+7'BGM'{their_slot}{ours}CNT+16:2'CNT+7:10:KGM'UNT+12+7'UNZ+1+B'"
}

test "a message that's all ours and adds up comes out byte for byte" {
  input = "\u{FEFF}UNA:+.? '\r\nUNB+A'\r\nUNH+7'{ours}\n\nCNT+7:10'UNT+8+7' UNZ+1+B?+'\n"
  expect filtered(input, chunk_size: each(1, 2, 7, 4096)).output == input
}

test "bytes that aren't UTF-8 come out as they came" {
  input = concat(["UNB+A'UNH+7'{ours}FTX+AAD+++CAF", [201], "'UNT+8+7'UNZ+1+B'"])
  expect filtered(input).bytes == input
}

test "a voyage with nothing for us is left out, and so is such a batch" {
  empty = "UNH+1'BGM'{unstowed}CNT+16:1'UNT+8+1'"
  expect output("UNB+A'{empty}UNH+2'{ours}UNT+7+2'{empty}UNZ+3+B'")
    == "UNB+A'UNH+2'{ours}UNT+7+2'UNZ+1+B'"
  expect output(each("UNA:+.? 'UNB+A'{empty}UNZ+1+B'", "UNB+A'UNZ+0+B'")) == ""
}

test "a header's customers and remarks, and totals that can't be recomputed, are left out" {
  expect output(batch("FTX+AAA+++GOLD'RFF+VON:1'NAD+CZ+ANN'RFF+BM:2'{ours}CNT+8:700'"))
    == "UNB+A'UNH+7'RFF+VON:1'{ours}UNT+8+7'UNZ+1+B'"
}

test "what a layout says to omit is left out, or else the layout is refused" {
  entry = each("FTX", "FTX+AAI", "NAD+CZ", "DTM", "DTM+137", "LOC+5", "CNT+8", "TXT")
  omitted = "{entry}+++GOLD'"
  (field, voyage) = each(
    ("omit_from_header", "{omitted}{ours}"),
    ("omit_from_header", "BGM'{omitted}{ours}"),
    ("omit_from_totals", "{ours}{omitted}"),
    ("omit_from_totals", "{ours}{omitted}CNT+16:1'"),
    ("omit_from_totals", "{ours}CNT+16:1'{omitted}"),
  )
  list = "\"{field}\": ["
  rules = baplie([(list, "{list}\"{entry}\", ")]) catch layout.Invalid { .. } {
    expect entry != "CNT+8" and entry != "TXT"  // Nothing else in the layout matches these.
    return
  }

  expect filtered(batch(voyage), rules).output == output(batch(voyage.replace(omitted, "")))
}

test "a slot's weight counts only if it's written" {
  rules = baplie([(`"EQD+CN++*"`, `"EQD+CN++*", "MEA+WT++*:*"`)])
  expect filtered(batch("{ours}{theirs}{unstowed}CNT+7:0'"), rules).output.contains("CNT+7:710'")
  expect output(batch("{ours}{theirs.replace("700", "HEAVY")}CNT+7:0'")).contains("CNT+7:10'")
}

test "a refusal points to the first unreadable weight that its total includes" {
  short_tons = ours.replace("KGM", "STN")
  first = "UNB+A'UNH+1'{short_tons}CNT+16:1'UNT+8+1'"
  input = "{first}UNH+2'{ours}{ours.replace(":10", ":X")}{short_tons}CNT+7:0'UNT+18+2'UNZ+2+B'"
  expect output(input) fails Damage { place: Place { segment: 18, line: 1 }, reason: :bad_weight }

  // Here only the batch has a total.
  rules = baplie([(`UNZ+{children}+*`, `UNZ+{children}+*+{weight}`)])
  expect filtered(input.replace("CNT+7:0", "CNT+8:0"), rules) fails Damage {
    place: Place { segment: 5, line: 1 },
    reason: :unknown_unit,
  }
}

test "a total that came in tonnes says that it's now in kilograms" {
  expect output(batch("{ours.replace("KGM:10", "TNE:9.5")}CNT+7:9.5:TNE'"))
    .contains("CNT+7:9500:KGM'")
}

test "any trailer names the layout's unit where the input has any value, and else none" {
  rules =
    baplie([(`"KGM": 1`, `"KGM": 10, "Hg1": 1`), (`UNZ+{children}+*`, `UNZ+{unit}+*+{weight}`)])
  (given, unit) = each(("KGM", "Hg1"), ("LBR", "Hg1"), ("?+", "Hg1"), (" ", "Hg1"), ("", ""))
  expect filtered("UNB+A'UNH+7'{ours}UNT+7+7'UNZ+{given}+B'", rules).output
    .ends_with("UNZ+{unit}+B+100'")
}

test "an advice holds for its own batch only" {
  advised = "UNA>|,! ~UNB|A~UNH|7~LOC|147|1~MEA|WT||KGM>1,5~NAD|CA|MSK~CNT|7>1,5~UNT|6|7~UNZ|1|B~"
  plain = "UNB+A'UNH+7'{ours}UNT+7+7'UNZ+1+B'"
  expect output(advised + plain + advised) == advised + plain + advised
}

test "a repetition separator is ordinary text outside an owner, and outside its batch" {
  advice = "UNA:+.?*'"
  plain = batch("LOC+147+1'NAD+CA+MSK:172*CMA'")
  expect output(advice + batch("LOC+147+1*2'EQD+CN+A+B*C?*'NAD+CA+MSK:172*CMA'") + plain)
    == advice + batch("LOC+147+1*2'EQD+CN++B*C?*'") + plain
}

test "a box that has run into ours takes ours with it, and the operator is told" {
  result = filtered(batch("{ours}FTX+AAA+++GOLD'EQD+CN+CMAU1+45G1'"), in_any_order(baplie()))
  expect result.output == "UNB+A'UNH+7'LOC+147+1'EQD+CN++22G1'EQD+CN++45G1'UNT+5+7'UNZ+1+B'"
  expect result.warnings
    == [Warning { place: Place { segment: 3 }, concern: :unclear_owner(:repeats) }]
}

test "a count that's too low, empty or unreadable is refused, whoever's the boxes are" {
  rules = baplie([(`{containers}`, `{children}`)])
  input = "UNB+A'UNH+7'LOC+147'NAD+CA+{each("MSK", "CMA")}'CNT+16:1'UNT+5+7'UNZ+1+B'"
  (tag, count, segment) = each(("CNT+16:", 1, 5), ("UNT+", 5, 6), ("UNZ+", 1, 7))
  for wrong in ["{count - 1}", "", "X", " {count}", "{count}.0", "-{count}", "?{count}"] {
    expect filtered(input.replace("{tag}{count}", "{tag}{wrong}"), rules) fails Damage {
      place: Place { segment, line: 1 },
      reason: :miscounted,
    }
  }

  expect filtered(input.replace(tag, tag + "0".repeat(30)), rules) == filtered(input, rules)
}

test "a count that a trailer gives twice has to be right both times" {
  rules = baplie([(`UNZ+{children}+*`, `UNZ+{children}:{children}+*+{segments}:{segments}`)])
  start = "UNB+A'UNH+7'{ours}UNT+7+7'UNZ"
  expect filtered("{start}+1:1+B+9:9'", rules).output == "{start}+1:1+B+9:9'"
  wrong = each("+1:0+B+9:9'", "+1:2+B+9:9'", "+1:1+B+9'", "+1:1+B+9:10'")
  expect filtered(start + wrong, rules) fails Damage { reason: :miscounted, .. }
}

test "only the first of a count's two places can show a loss" {
  rules = baplie([(`{containers}`, `{containers}:{containers}`)])
  expect filtered(batch("{ours}CNT+16:2:1'"), rules) fails Damage { reason: :lost, .. }
  expect filtered(batch("{ours}CNT+16:1:2'"), rules).output == batch("{ours}CNT+16:1:1'")
}

test "a count of containers that's too low or unreadable is replaced" {
  result = filtered(batch("{ours}CNT+16:{each("0", "", "X")}'"))
  expect result.output == batch("{ours}CNT+16:1'") and result.warnings.is_empty()
}

test "a trailer that counts more than arrived is refused" {
  expect output("UNB+A'UNH+7'{ours}UNT+8+7'UNZ+1+B'") fails Damage {
    place: Place { segment: 8, line: 1 },
    reason: :lost,
  }

  expect output(batch("{ours}CNT+16:2'")) fails Damage { reason: :lost, .. }
  expect filtered(batch("{ours}CNT+16:2'"), baplie([(`{containers}`, `{children}`)])) fails Damage {
    reason: :lost,
    ..,
  }

  // Each voyage is counted by itself.
  expect output("UNB+A'UNH+1'{ours}UNT+7+1'UNH+2'{ours}CNT+16:2'UNT+8+2'UNZ+2+B'") fails Damage {
    reason: :lost,
    ..,
  }
}

test "a count that's too large for a number is still more than arrived" {
  count = each("9223372036854775807", "9223372036854775808", "9".repeat(40))
  trailers =
    each("UNT+{count}+7'UNZ+1+B'", "CNT+16:{count}'UNT+8+7'UNZ+1+B'", "UNT+7+7'UNZ+{count}+B'")
  expect output("UNB+A'UNH+7'{ours}{trailers}") fails Damage { reason: :lost, .. }
}

// Each of these once gave away GOLD in a share that passed for complete.
test "damage that only a count shows is refused" {
  voyage = each(
    "{ours}FTX+AAA+++GOLD'UNT+9+7'",                              // The opener is lost.
    "{ours}LOC+148+2'FTX+AAA+++GOLD'CNT+16:2'UNT+10+7'",          // It's changed.
    "LOC+147+1'NAD+CA+MSK'FTX+AAA+++GOLD'EQD+CN+CMAU1'UNT+7+7'",  // Our box has no EQD.
    "BGM++PLANFTX+AAI+++GOLD'{ours}UNT+9+7'",                     // A terminator is lost.
  )
  expect filtered("UNB+A'UNH+7'{voyage}UNZ+1+B'", in_any_order(baplie())) fails Damage {
    reason: :lost,
    ..,
  }
}

// All that's left of the second voyage is the end of another line's box, and the trailers.
test "a loss that runs from one voyage into the next is refused" {
  input = "UNB+A'UNH+1'{ours}DGS+IMD+1'FTX+AAD+++GOLD'CNT+16:1'UNT+10+2'UNZ+2+B'"
  expect output(input) fails Damage { reason: :spliced("voyage"), .. }

  // If the voyages have the same reference, it's the batch's count that shows the loss.
  expect output(input.replace("UNH+1", "UNH+2")) fails Damage { reason: :lost, .. }
}

test "references are compared exactly, without their escapes, unless one is empty" {
  (a, b, differ) = each(
    ("7", "?7", false),
    ("A?+B??", "?A?+B??", false),
    ("7:A", "7:B", false),  // The pattern names only the first component.
    ("7", "", false),
    ("2", "02", true),
    ("B1", "b1", true),
    ("B1", "B1 ", true),
    ("7", "??7", true),
    ("A?:1", "A?:2", true),
  )
  (first, last) = each((a, b), (b, a))
  box = "EQD+CN+1'NAD+CF+{each("MSK", "CMA")}'"
  (group, input) = each(
    ("batch", "UNB+++++{first}'UNG'UNH'{box}UNT+4'UNE+1'UNZ+1+{last}'"),
    ("functional group", "UNB'UNG+++++{first}'UNH'{box}UNT+4'UNE+1+{last}'UNZ+1'"),
    ("voyage", "UNB'UNG'UNH+{first}'{box}UNT+4+{last}'UNE+1'UNZ+1'"),
  )
  if differ {
    expect filtered(input, coprar()) fails Damage { reason: :spliced("{group}"), .. }
  } else {
    expect filtered(input, coprar()).output.contains(box) == box.contains("MSK")
  }
}

test "a reference's escapes are those of its own batch" {
  input = "UNA>|,! ~UNB|A~UNH|{each("7", "!7")}~UNT|2|?7~UNZ|1|B~"
  expect output(input) fails Damage { reason: :spliced("voyage"), .. }
  expect output(input.replace("?", "!")) == ""
}

test "a segment with no place is refused" {
  voyage = each(
    "XYZ'",
    "{ours}LXC+147+2'",
    "{ours}BGM'",
    "EQD+CN+1'",
    "{ours}UNH+8'",
    "'",
    "{ours}CNT+16:1'{ours}",
    "{ours}CNT+8:1'NAD+CA+CMA'",
    "{ours}UNZ+1+B'",
  )
  expect output(batch(voyage)) fails Damage { reason: :misplaced("voyage"), .. }
  expect output("UNB+A'{ours}") fails Damage { reason: :misplaced("batch"), .. }
  expect output(batch(ours) + "UNH+8'") fails Damage {
    place: Place { segment: 10, line: 1 },
    reason: :outside("batch"),
  }
}

test "a segment after a box's owner is refused unless it's allowed there, whoever's the box is" {
  box = "LOC+147{each("", "+1")}'NAD+CA{each("+MSK", "+CMA", "")}'DGS'FTX+AAD'NAD+CZ'"
  _ = output(batch(box + ours))
  expect output(batch(box + each("FTX+AAA'", "MEA'", "LOC+11'") + ours)) fails Damage {
    place: Place { segment: 8, line: 1 },
    reason: :after_owner,
  }
}

const after_owner = `"after_owner": ["NAD", "EQD", "EQA", "DGS", "FTX+AAC", "FTX+AAD"],`

test "an empty after_owner allows nothing, and a layout with none allows any order" {
  nothing = baplie([(after_owner, `"after_owner": [],`)])
  input = batch(ours + each("NAD+CA+MSK'", "FTX+AAA'"))
  expect filtered(input, nothing) fails Damage { reason: :after_owner, .. }
  expect filtered(batch(ours + ours), nothing).output == batch(ours + ours)
  expect filtered(input, baplie([(after_owner, "")])).output == input
}

test "a box holds no more after its owner than before" {
  rules = baplie([(after_owner, `"after_owner": ["XYZ"],`)])
  expect filtered(batch("{ours}XYZ'"), rules) fails Damage { reason: :misplaced("voyage"), .. }
}

test "any of the owner patterns counts, even in a box's first segment" {
  rules = baplie([(`"NAD+CA+{line}"`, `"NAD+CA+{line}", "LOC+147++{line}"`)])
  expect filtered(batch(ours), rules) fails Damage {
    place: Place { segment: 4, line: 1 },
    reason: :after_owner,
  }
}

test "input that's cut off anywhere is refused" {
  input = each("", " \r\n\t", "\u{FEFF}\n") + "UNA:+.? '" + batch(ours + theirs)
  for size in 0..input.size { expect filtered(input.bytes[..size]) fails Damage { .. } }
  expect output("UNB+A'UNH+7'{ours}") fails Damage { reason: :no_trailer("voyage"), .. }
}

test "a batch's share is returned as soon as its last trailer is known to be whole" {
  rules = baplie()
  codes: List<LineCode> = ["MSK"]
  var filter = Filter(rules, codes)
  whole = "UNB+A'UNH+7'{ours}{ours}UNT+12+7'UNZ+1+B'"
  expect filter.feed(whole, _ => {}).is_empty()
  expect filter.feed(whole, _ => {}) == whole.bytes
  expect filter.finish(_ => {}) == whole.bytes
}

test "a layout can have more groups, and no slots" {
  expected = """
    UNB+UNOA:2+SGSIN+LINES+270107:0900+B2'
    UNG+COPRAR+SGSIN+LINES+270107:0900+G1'
    UNH+V2+COPRAR:D:95B:UN'
    BGM+45+LOAD2+9'
    TDT+20+044E+1++MSK:172:20+++9000002:146:11:KEPPEL DAWN'
    EQD+CN+MSKU1234565+22G1:102:5++2+5'
    FTX+AAA+++TEA'
    NAD+CF+MSK:160:20'
    CNT+16:1'
    UNT+8+V2'
    UNE+1+G1'
    UNZ+1+B2'

    """
  result = filtered(load_list, coprar())
  expect result.output == expected and result.warnings.is_empty()
}

test "a layout can have its own tags and delimiters, and totals at any depth" {
  rules = layout.parse("""
    \{
      "delimiters": \{ "element": "|", "release": "\\\\", "terminator": "\\n" },
      "groups": [
        \{ "name": "file", "opens": "FILE", "closes": "EOF+\{segments}+\{containers}+\{weight}" },
        \{ "name": "call", "opens": "CALL", "closes": "END+\{weight}" }
      ],
      "container": \{
        "opens": "BOX", "holds": ["NOTE"], "owner": ["BOX+\{line}"], "weight": ["BOX++\{weight}"]
      }
    }
    """)
  call = "CALL\nBOX|MSK|1.25\nNOTE|A\\|B\\\nC\n"
  expect filtered("FILE\n{call}BOX|CMA|9\nEND\n{call}END\nEOF|11\n", rules).output
    == "FILE\n{call}END|1.25\n{call}END|1.25\nEOF|10|2|2.5\n"
}
