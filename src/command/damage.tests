// What the command does with input that has lost, repeated or misplaced segments.
import server/scenarios { CommandResult, run_command }
import ../helpers { baplie_json, coprar_json, load_list, stowage }
import ../main { for_msk, refusal, run_with, with_tool }
import ./samples { small_json, tea_box, their_box, unb }

const after_owner = "the layout doesn't allow the segment after its box's owner"

// Sends the lines from `first` to `last` twice, as a transfer does if it resumes too early.
fn with_repeat(input: Str, first: Int, last: Int) -> Text {
  lines = input.lines()
  lines[..last].join("\n") + "\n" + lines[first - 1..].join("\n")
}

fn expect_miscount(layout_json: Str, input: Str, place: Str) {
  result = run_with(layout_json, input)
  expect result.exit_code == 1 and result.stdout == ""
  expect result.stderr.ends_with(
    "{place}: the trailer's count isn't what arrived, so the input may be damaged\n"
  )
}

test "dangerous goods, a bundle, an uncounted cell and leading zeros all pass" with scenarios {
  with_tool(() => {
    start = "{unb}UNH+V1'LOC+147+0100282::5'MEA+VGM++KGM:18250'EQD+CN+MSKU1234565+22G1'NAD+CA+MSK'"
      + "DGS+IMD+3+1263'FTX+AAD+++PAINT'LOC+147+0140284::5'"
    bundle = "EQD+CN+CMAU4444442+42P1'NAD+CA+CMA'EQD+CN+CMAU5555553+42P1'NAD+CA+CMA'"
    cell = "LOC+147+0140286::5'"
    input = "{start}{bundle}{cell}CNT+16:2'CNT+7:18250:KGM'UNT+0016+V1'UNZ+01+B1'"
    share = "{start}EQD+CN++42P1'EQD+CN++42P1'{cell}CNT+16:3'CNT+7:18250:KGM'UNT+14+V1'UNZ+1+B1'"
    result = run_with(baplie_json(), input)
    expect result.exit_code == 0 and result.stdout == share
  })
}

test "cargo that has run into our box isn't printed, however late that shows" with scenarios {
  with_tool(() => {
    // The end of CMA's box has run into ours, and the trailer comes many reads later.
    boxes = "LOC+147+1'NAD+CA+MSK'FTX+AAD+++GOLD'" + "LOC+147+2'NAD+CA+CMA'".repeat(4000)
    printed = run_command(for_msk, input: "UNB+A'UNH+7'{boxes}UNT+8007+7'UNZ+1+A'")
    expect printed.exit_code == 1 and printed.stdout == ""
  })
}

test "a stretch of a voyage that arrives twice is refused" with scenarios {
  with_tool(() => {
    expect_miscount(baplie_json(), with_repeat(stowage, 10, 14), "segment 29 (line 30)")
    expect run_with(baplie_json(), with_repeat(stowage, 7, 12)).stdout == ""
  })
}

test "a voyage that arrives twice is refused" with scenarios {
  with_tool(
    () => expect_miscount(coprar_json(), with_repeat(load_list, 11, 21), "segment 33 (line 33)")
  )
}

test "a stray segment in our box is refused" with scenarios {
  with_tool(() => {
    expect_miscount(
      coprar_json(),
      load_list.replace("TEA'", "TEA'FTX+AAA+++WINE'"),
      "segment 22 (line 21)",
    )
  })
}

test "a loss under an empty count is refused" with scenarios {
  with_tool(() => {
    lost = ["LOC+147+0140284", "EQD+CN+CMAU", "NAD+CA+CMA", "CNT"]
    left = stowage.lines().filter(line => not lost.any(start => line.starts_with(start)))
    result = run_with(baplie_json(), left.join("\n").replace("UNT+23", "UNT+"))
    expect result.exit_code == 1 and result.stdout == ""
  })
}

// All that's left of batch B2 is the end of another line's box, and the trailers.
test "a loss that runs from one batch into the next is refused" with scenarios {
  with_tool(() => {
    spliced = "{unb}UNH+1'LOC+147+1'EQD+CN+MSKU1+22G1'NAD+CA+MSK'"
      + "DGS+IMD+6.2+2814'FTX+AAD+++VACCINES'UNT+7+1'UNZ+1+B2'"
    expect run_with(baplie_json(), spliced) == refusal(
      1,
      "segment 9 (line 1): the trailer's reference isn't the batch's, so some of the input may be lost",
    )
  })
}

test "a wrong reference is damage even in a voyage with nothing of ours" with scenarios {
  with_tool(() => {
    first = "{unb}UNH+1'LOC+147+1'EQD+CN+MSKU1+22G1'NAD+CA+MSK'UNT+5+1'"
    input = "{first}UNH+2'{their_box}UNT+6+02'UNZ+2+B1'"
    reference = `"reference": { "opens": "UNH+{reference}", "closes": "UNT++{reference}" }`
    expect run_with(small_json([(`"UNH",`, `"UNH", ` + reference + ",")]), input) == refusal(
      1,
      "segment 12 (line 1): the trailer's reference isn't the voyage's, so some of the input may be lost",
    )

    // A layout that has no reference compares none.
    expect run_with(small_json(), input) == CommandResult { stdout: "{first}UNZ+1+B1'" }
  })
}

test "a count that's too high is named before a wrong reference, and a low one after"
    with scenarios {
  with_tool(() => {
    start = "{unb}UNH+V2'{tea_box}"
    expect run_with(baplie_json(), "{start}UNT+7+V3'UNZ+1+B1'") == refusal(
      1,
      "segment 7 (line 1): the trailer counts more than arrived, so some of the input may be lost",
    )
    expect run_with(baplie_json(), "{start}UNT+5+V3'UNZ+1+B1'") == refusal(
      1,
      "segment 7 (line 1): the trailer's reference isn't the voyage's, so some of the input may be lost",
    )
  })
}

test "a remark after the last box is refused" with scenarios {
  with_tool(() => {
    input = load_list.replace("CNT+16:2'\nUNT+11", "FTX+AAI+++CALL LIM PHARMA'\nCNT+16:2'\nUNT+12")
    expect run_with(coprar_json(), input) == refusal(1, "segment 20 (line 20): {after_owner}")
  })
}

test "cargo that comes just ahead of its own box is refused" with scenarios {
  with_tool(() => {
    (opener, cargo) = ("LOC+147+0140284::5'\n", "FTX+AAA+++VACCINES'\n")
    expect run_with(baplie_json(), stowage.replace(opener + cargo, cargo + opener))
      == refusal(1, "segment 12 (line 13): {after_owner}")
  })
}

test "after_owner starts over with each box, and applies after an empty owner" with scenarios {
  with_tool(() => {
    second = "LOC+147+0140284::5'FTX+AAA+++VACCINES'NAD+CA'MEA+VGM++KGM:21400'"
    expect run_with(baplie_json(), "{unb}UNH+V1'{tea_box}{second}UNT+10+V1'UNZ+1+B1'")
      == refusal(1, "segment 10 (line 1): {after_owner}")
  })
}
