import ./damage { Damage }
import ./helpers { baplie, coprar, distributed, filtered, stowage }
import ./place { Place }

const lines = `[{"name": "msk", "codes": ["MSK"]}, {"name": "cma", "codes": ["CMA"]}]`

test "nobody's boxes draw no warnings" {
  boxes = "LOC+147+1'LOC+147+2'NAD+CA+MSK'NAD+CA+CMA'"
  expect distributed("UNB'UNH'{boxes}UNT+6'UNZ+1'", lines).warnings.is_empty()
}

test "an address that can't be escaped is refused only where it's written" {
  addressed = lines.replace(`["CMA"]`, `["CMA"], "address": "C+A"`)
  first = "UNB'UNG'UNH'EQD'NAD+CF+CMA'UNT+4'UNE+1'UNZ+1'"
  second = "UNA:+.  'UNB'UNG'UNH'EQD'NAD+CF+MSK'UNT+4'UNE+1'UNZ+1'"
  expect distributed(first + second, addressed, coprar()).files.map(file => file.utf8_lossy())
    == [second, first.replace("UNB'UNG'", "UNB+++C?+A'UNG+++C?+A'")]

  expect distributed(first + second.replace("MSK", "CMA"), addressed, coprar()) fails Damage {
    place: Place { segment: 9, line: 1 },
    reason: :no_escape("C+A"),
  }
}

// The damage is a changed byte, and then perhaps a cut.
test "damaged input is refused exactly if some line's share is" (at: u16, byte: u8, cut: u16?) {
  var input = copy stowage.bytes
  input[Int(at) % input.size] = byte
  if cut is some(size) { input.truncate(Int(size) % input.size) }

  alone = [filtered(input).bytes, filtered(input, codes: ["CMA"]).bytes] catch Damage { .. } {
    expect distributed(input, lines) fails Damage { .. }
    return
  }

  expect distributed(input, lines).files == [alone[0], alone[1]]
}

test "one line's unreadable weight refuses every line's share" {
  input = stowage.replace(each("KGM:18250", "KGM:21400"), "STN:20")
  expect distributed(input, lines) fails Damage { reason: :unknown_unit, .. }
}
