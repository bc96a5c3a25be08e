// These tests run the real main on a simulated machine.
import server/scenarios { CommandResult, check_all_or_nothing, read_file, run_command, write_file }
import ./helpers { baplie_json, changed, coprar_json }

const stowage: Str = embed "../examples/stowage.edi"
const load_list: Str = embed "../examples/load-list.edi"
const for_msk = "--layout baplie.json --line MSK"

const msk_share = """
  UNA:+.? '
  UNB+UNOA:2+SGSIN+LINES+270107:0900+B1'
  UNH+V1+BAPLIE:D:95B:UN:SMDG22'
  BGM++PLAN1+9'
  TDT+20+012W+++CMA:172:20+++9000001:146:11:STRAITS STAR'
  LOC+5+SGSIN:139:6'
  LOC+147+0100282::5'
  FTX+AAA+++O?'NEIL?'S TEA?: GREEN ?+ BLACK'
  MEA+VGM++KGM:18250'
  EQD+CN+MSKU1234565+22G1+++5'
  NAD+CA+MSK:172:20'
  LOC+147+0140284::5'
  EQD+CN++45R1'
  LOC+147+0180186::5'
  EQD+CN++42G1'
  CNT+16:3'
  CNT+7:18250:KGM'
  UNT+16+V1'
  UNZ+1+B1'

  """

const box_warning = "carrier-share: segment 18 (line 19): "
  + "the box is treated as another line's, since it names no owner\n"

fn with_tool(scene: fn()) {
  scenarios.run(
    main,
    autostart: false,
    files: [("baplie.json", baplie_json()), ("in", stowage), ("old", "the last share")],
    scene,
  )
}

test "a share is read from a file or standard input, and printed or saved" with scenarios {
  with_tool(() => {
    printed = CommandResult { stdout: msk_share, stderr: box_warning }
    expect run_command("{for_msk} in") == printed
    expect run_command(for_msk, input: stowage) == printed
    expect run_command("{for_msk} -", input: stowage) == printed
    expect run_command("{for_msk} in --out old") == CommandResult { stderr: box_warning }
    expect read_file("old") == msk_share
  })
}

test "a line can have several codes" with scenarios {
  with_tool(() => {
    expect run_command("{for_msk} --line CMA in").stdout.contains("CNT+7:39650:KGM'")
  })
}

test "damaged input exits with 1, quotes nothing, and saves nothing" with scenarios {
  with_tool(() => {
    damaged = stowage.replace("NAD+CZ+LIM PHARMA", "NAD+CZ+LIM'S PHARMA")
    complaint = "carrier-share: segment 17 (line 17): "
      + "the layout doesn't allow the segment at this point in the voyage\n"
    expect run_command("{for_msk} --out old", input: damaged)
      == CommandResult { exit_code: 1, stderr: complaint }
    expect read_file("old") == "the last share"

    printed = run_command(for_msk, input: damaged)
    expect printed.exit_code == 1 and printed.stdout == ""
  })
}

test "cargo that has run into our box isn't printed, however late that shows" with scenarios {
  with_tool(() => {
    // The end of CMA's box has run into ours, and the trailer comes many reads later.
    boxes = "LOC+147+1'NAD+CA+MSK'FTX+AAD+++GOLD'" + "LOC+147+2'NAD+CA+CMA'".repeat(4000)
    printed = run_command(for_msk, input: "UNB+A'UNH+7'{boxes}UNT+8007+7'UNZ+1+A'")
    expect printed.exit_code == 1 and printed.stdout == ""
  })
}

const small_file = """
  \{
    "groups": [
      \{ "name": "batch", "opens": "UNB", "closes": "UNZ+\{children}+*" },
      \{
        "name": "voyage", "opens": "UNH",
        "totals": ["CNT+7:\{weight}:KGM"], "closes": "UNT+\{segments}+*"
      }
    ],
    "container": \{
      "opens": "LOC+147", "holds": ["FTX", "MEA", "EQD", "NAD", "DGS"], "once": ["EQD"],
      "weight": ["MEA+WT++\{unit}:\{weight}"], "units": \{ "KGM": 1, "TNE": 1000 },
      "owner": ["NAD+CA+\{line}"]
    }
  }
  """

// A layout with no slots, references or after_owner, after each of the replacements.
fn small_json(changes: [(Str, Str)] = []) -> Text { changed(small_file, changes) }

const unb = "UNB+UNOA:2+SGSIN+LINES+270107:0900+B1'"
const their_box = "LOC+147+2'MEA+WT++KGM:500'EQD+CN+CMAU2+22G1'NAD+CA+CMA'"

fn our_box(weight: Str) -> Text { "LOC+147+1'MEA+WT++{weight}'EQD+CN+MSKU1+22G1'NAD+CA+MSK'" }

fn run_with(layout_json: Str, input: Str) -> CommandResult {
  write_file("layout.json", layout_json)
  run_command("--layout layout.json --line MSK", input: input)
}

fn refusal(exit_code: Int, message: Str) -> CommandResult {
  CommandResult { exit_code, stderr: "carrier-share: {message}\n" }
}

test "a trailer can't total weights that the layout doesn't read" with scenarios {
  with_tool(() => {
    weightless = small_json([
      (`"weight": ["MEA+WT++{unit}:{weight}"], "units": { "KGM": 1, "TNE": 1000 },`, ""),
      (`"totals": ["CNT+7:{weight}:KGM"],`, ""),
      (`UNT+{segments}+*`, `UNT+{segments}+*+{weight}`),
    ])
    expect run_with(weightless, "{unb}UNH+1'{our_box("KGM:20")}UNT+6+1+20'UNZ+1+B1'") == refusal(
      2,
      `the layout is invalid: a trailer has {weight}, but the container has no weight`,
    )
  })
}

test "a layout's own decimal mark is read and written" with scenarios {
  with_tool(() => {
    commas = small_json([(`"groups"`, `"delimiters": { "decimal": "," }, "groups"`)])
    start = "{unb}UNH+1'{our_box("KGM:20,25")}"
    expect run_with(commas, "{start}{their_box}CNT+7:520,25:KGM'UNT+11+1'UNZ+1+B1'")
      == CommandResult { stdout: "{start}CNT+7:20,25:KGM'UNT+7+1'UNZ+1+B1'" }
  })
}

// All that's left of batch B2 is the end of another line's box, and the trailers.
test "a loss that runs from one batch into the next is refused" with scenarios {
  with_tool(() => {
    spliced = "{unb}UNH+1'LOC+147+1'EQD+CN+MSKU1+22G1'NAD+CA+MSK'"
      + "DGS+IMD+6.2+2814'FTX+AAD+++VACCINES'UNT+7+1'UNZ+1+B2'"
    expect run_with(baplie_json(), spliced) == refusal(
      1,
      "segment 9 (line 1): the trailer's reference isn't the batch's, so some of the input may be lost",
    )
  })
}

test "a wrong reference is damage even in a voyage with nothing of ours" with scenarios {
  with_tool(() => {
    first = "{unb}UNH+1'LOC+147+1'EQD+CN+MSKU1+22G1'NAD+CA+MSK'UNT+5+1'"
    input = "{first}UNH+2'{their_box}UNT+6+02'UNZ+2+B1'"
    reference = `"reference": { "opens": "UNH+{reference}", "closes": "UNT++{reference}" }`
    expect run_with(small_json([(`"UNH",`, `"UNH", ` + reference + ",")]), input) == refusal(
      1,
      "segment 12 (line 1): the trailer's reference isn't the voyage's, so some of the input may be lost",
    )

    // A layout that has no reference compares none.
    expect run_with(small_json(), input) == CommandResult { stdout: "{first}UNZ+1+B1'" }
  })
}

// Sends the lines from `first` to `last` twice, as a transfer does if it resumes too early.
fn with_repeat(input: Str, first: Int, last: Int) -> Text {
  lines = input.lines()
  lines[..last].join("\n") + "\n" + lines[first - 1..].join("\n")
}

fn expect_miscount(layout_json: Str, input: Str, place: Str) {
  result = run_with(layout_json, input)
  expect result.exit_code == 1 and result.stdout == ""
  expect result.stderr.ends_with(
    "{place}: the trailer's count isn't what arrived, so the input may be damaged\n"
  )
}

test "a stretch of a voyage that arrives twice is refused" with scenarios {
  with_tool(() => {
    expect_miscount(baplie_json(), with_repeat(stowage, 10, 14), "segment 29 (line 30)")
    expect run_with(baplie_json(), with_repeat(stowage, 7, 12)).stdout == ""
  })
}

test "a stray segment in our box is refused" with scenarios {
  with_tool(() => {
    expect_miscount(
      coprar_json(),
      load_list.replace("TEA'", "TEA'FTX+AAA+++WINE'"),
      "segment 22 (line 21)",
    )
  })
}

test "a loss under an empty count is refused" with scenarios {
  with_tool(() => {
    lost = ["LOC+147+0140284", "EQD+CN+CMAU", "NAD+CA+CMA", "CNT"]
    left = stowage.lines().filter(line => not lost.any(start => line.starts_with(start)))
    result = run_with(baplie_json(), left.join("\n").replace("UNT+23", "UNT+"))
    expect result.exit_code == 1 and result.stdout == ""
  })
}

test "a voyage that arrives twice is refused" with scenarios {
  with_tool(
    () => expect_miscount(coprar_json(), with_repeat(load_list, 11, 21), "segment 33 (line 33)")
  )
}

const after_owner = "the layout doesn't allow the segment after its box's owner"

test "a remark after the last box is refused" with scenarios {
  with_tool(() => {
    input = load_list.replace("CNT+16:2'\nUNT+11", "FTX+AAI+++CALL LIM PHARMA'\nCNT+16:2'\nUNT+12")
    expect run_with(coprar_json(), input) == refusal(1, "segment 20 (line 20): {after_owner}")
  })
}

test "cargo that comes just ahead of its own box is refused" with scenarios {
  with_tool(() => {
    (opener, cargo) = ("LOC+147+0140284::5'\n", "FTX+AAA+++VACCINES'\n")
    expect run_with(baplie_json(), stowage.replace(opener + cargo, cargo + opener))
      == refusal(1, "segment 12 (line 13): {after_owner}")
  })
}

test "dangerous goods, a bundle, an uncounted cell and leading zeros all pass" with scenarios {
  with_tool(() => {
    start = "{unb}UNH+V1'LOC+147+0100282::5'MEA+VGM++KGM:18250'EQD+CN+MSKU1234565+22G1'NAD+CA+MSK'"
      + "DGS+IMD+3+1263'FTX+AAD+++PAINT'LOC+147+0140284::5'"
    bundle = "EQD+CN+CMAU4444442+42P1'NAD+CA+CMA'EQD+CN+CMAU5555553+42P1'NAD+CA+CMA'"
    cell = "LOC+147+0140286::5'"
    input = "{start}{bundle}{cell}CNT+16:2'CNT+7:18250:KGM'UNT+0016+V1'UNZ+01+B1'"
    share = "{start}EQD+CN++42P1'EQD+CN++42P1'{cell}CNT+16:3'CNT+7:18250:KGM'UNT+14+V1'UNZ+1+B1'"
    result = run_with(baplie_json(), input)
    expect result.exit_code == 0 and result.stdout == share
  })
}

test "input with no batch exits with 1, and leaves the last share alone" with scenarios {
  with_tool(() => {
    refused = refusal(1, "segment 1 (line 1): the input has no batch")
    expect run_command("{for_msk} --out old", input: "") == refused
    expect read_file("old") == "the last share"
    expect run_command("{for_msk} --out new", input: "") == refused
    expect read_file("new") is none
    expect run_with(small_json(), " \n") == refused
  })
}

test "a batch with nothing of ours gives an empty share" with scenarios {
  with_tool(() => {
    expect run_command("{for_msk} --out old", input: "{unb}UNZ+0+B1'") == CommandResult {}
    expect read_file("old") == ""
  })
}

test "a box in an unlisted unit goes out as usual if no total needs its weight" with scenarios {
  with_tool(() => {
    first = "{unb}UNH+1'{our_box("LBR:40000")}"
    second = "UNH+2'{our_box("KGM:20")}"
    input = "{first}{their_box}UNT+10+1'{second}{their_box}CNT+7:520:KGM'UNT+11+2'UNZ+2+B1'"
    expect run_with(small_json(), input)
      == CommandResult { stdout: "{first}UNT+6+1'{second}CNT+7:20:KGM'UNT+7+2'UNZ+2+B1'" }
  })
}

test "and it's refused, at its weight, if a total does" with scenarios {
  with_tool(() => {
    boxes = our_box("LBR:40000") + our_box("KGM:20")
    expect run_with(small_json(), "{unb}UNH+1'{boxes}CNT+7:18164:KGM'UNT+11+1'UNZ+1+B1'")
      == refusal(1, "segment 4 (line 1): the weight's unit isn't one of the layout's units")
  })
}

test "a total names its unit only if the input's did" with scenarios {
  with_tool(() => {
    first = "UNB+X'UNH+?7'{our_box("TNE:9.5")}"
    second = "UNH+8'{our_box("KGM:20")}CNT+7:20'UNT+7'UNZ+2+B1'"
    input = "{first}{their_box}CNT+7:10:TNE'UNT+11+7'{second}"
    expect run_with(small_json([(":KGM", `:{unit}`)]), input)
      == CommandResult { stdout: "{first}CNT+7:9500:KGM'UNT+7+7'{second}" }
  })
}

test "a total may mix pounds with other units, and the boxes go out as they came" with scenarios {
  with_tool(() => {
    start = "{unb}UNH+V1'{our_box("LBR:44000")}{our_box("KGM:18250")}{our_box("TNE:2.5")}"
    input = "{start}{their_box.replace("KGM:500", "LBR:30000")}CNT+16:4'CNT+7:119746:LBR'UNT+20+V1'UNZ+1+B1'"
    expect run_with(baplie_json(), input) == CommandResult {
      stdout: "{start}LOC+147+2'EQD+CN++22G1'CNT+16:4'CNT+7:40708.06428:KGM'UNT+18+V1'UNZ+1+B1'",
    }

    expect run_with(baplie_json(), input.replace("KGM:18250", "STN:20"))
      == refusal(1, "segment 8 (line 1): the weight's unit isn't one of the layout's units")
  })
}

test "pounds count in a slot and at any depth, with the batch's decimal mark" with scenarios {
  with_tool(() => {
    rules = baplie_json([
      (`"UNB",`, `"UNB", "totals": ["CNT+99:{weight}:{unit}"],`),
      (`"EQD+CN++*"`, `"EQD+CN++*", "MEA+VGM++*:*"`),
    ])
    start =
      "UNA:+,? '{unb}UNH+V1'{our_box("LBR:10000'MEA+WT++KGM:2200,5")}LOC+147+2'MEA+VGM++LBR:30000'"
    second = "UNH+V2'{our_box("LBR:100")}"
    input = "{start}EQD+CN+CMAU2+22G1'NAD+CA+CMA'CNT+7:20344:KGM'UNT+12+V1'"
      + "{second}CNT+7:100:LBR'UNT+7+V2'CNT+99:20390:KGM'UNZ+2+B1'"
    share = "{start}EQD+CN++22G1'CNT+7:20344,1948:KGM'UNT+11+V1'"
      + "{second}CNT+7:45,359237:KGM'UNT+7+V2'CNT+99:20389,554037:KGM'UNZ+2+B1'"
    expect run_with(rules, input) == CommandResult { stdout: share }
  })
}

test "a size may have a decimal point, and 1.0 is size 1" with scenarios {
  with_tool(() => {
    grams = baplie_json([(`"KGM": 1, "TNE": 1000`, `"KGM": 1.0, "TNE": 1000.0, "GRM": 0.001`)])
    start = "{unb}UNH+V1'{our_box("TNE:2'MEA+WT++GRM:1500'MEA+WT++KGM:7")}"
    expect run_with(grams, "{start}CNT+7:2:TNE'UNT+9+V1'UNZ+1+B1'")
      == CommandResult { stdout: "{start}CNT+7:2008.5:KGM'UNT+9+V1'UNZ+1+B1'" }
  })
}

test "a size of 0 exits with 2, even if no weight is in that unit" with scenarios {
  with_tool(() => {
    expect run_with(baplie_json([("1000", "0.0")]), stowage) == refusal(
      2,
      `the layout is invalid: "container.units.*, line 29": `
        + "must be a number above 0, with no exponent and at most 8 decimal places",
    )
  })
}

test "a weight pattern that names pounds by a code exits with 2" with scenarios {
  with_tool(() => {
    rules = baplie_json([(`VGM++{unit}`, "VGM++KGM"), (`WT++{unit}`, "VGM++LBR")])
    box = "LOC+147+0100282::5'MEA+VGM++LBR:44000'EQD+CN+MSKU1234565+22G1'NAD+CA+MSK'"
    expect run_with(rules, "{unb}UNH+V1'{box}CNT+7:19958:KGM'UNT+7+V1'UNZ+1+B1'") == refusal(
      2,
      `the layout is invalid: "container": has a weight with no {unit} that names a unit whose size isn't 1`,
    )
  })
}

test "a wrong command line, layout or file exits with 2" with scenarios {
  with_tool(() => {
    for arguments in [
      "--layout baplie.json in",
      "--layout baplie.json --line '' in",
      "--line MSK in",
      "--layout in --line MSK in",
      "{for_msk} missing",
      "{for_msk} in --out ./in",
      "{for_msk} in --out baplie.json",
    ] {
      result = run_command(arguments)
      expect result.exit_code == 2 and result.stdout == ""
    }

    expect read_file("in") == stowage and read_file("baplie.json") == baplie_json()
  })
}

test "whatever fails, the saved share is the old one or the new one" with scenarios {
  with_tool(() => check_all_or_nothing("{for_msk} in --out old"))
}

const for_roster = "--layout layout.json --roster roster.json --into out"

const three_lines = `[{"name": "maersk", "codes": ["MSK", "MAEU"], "address": "MSK+SIN"},`
  + ` {"name": "cma-cgm", "codes": ["CMA"]}, {"name": "one", "codes": ["ONE"], "address": "ONEY"}]`

fn with_roster(layout_json: Str, scene: fn()) {
  with_tool(() => {
    write_file("layout.json", layout_json)
    write_file("roster.json", three_lines)
    scene()
  })
}

// The names in a folder of the simulated machine.
fn names_in(folder: Str) -> List<Text> {
  scenarios.main_host().edit_disk(disk => {
    disk.files.keys()
      .filter_map(path => path.strip_prefix("{folder}/").map(name => "{name}"))
      .sorted()
  })
}

const tea = """
  LOC+147+0100282::5'
  FTX+AAA+++O?'NEIL?'S TEA'
  MEA+VGM++KGM:18250'
  EQD+CN+MSKU1234565+22G1'
  NAD+CA+MSK'
  NAD+CA+MAEU'
  """

const ship = """
  UNB+UNOA:2+SGSIN+LINES:ZZZ+270107:0900+B1'
  UNH+V1'
  {tea}
  LOC+147+0140284::5'
  FTX+AAA+++VACCINES'
  MEA+VGM++KGM:21400'
  EQD+CN+CMAU7654327+45R1'
  NAD+CA+CMA'
  LOC+147+0180186::5'
  EQD+CN+TGHU1111119+42G1'
  LOC+147+0180188::5'
  EQD+CN+HLXU2222220+22G1'
  NAD+CA+HLC'
  LOC+147+0220182::5'
  EQD+CN+MSKU3333331+22G1'
  NAD+CA+MSK'
  NAD+CA+CMA'
  LOC+147+0220184::5'
  EQD+CN+CMAU4444442+42P1'
  EQD+CN+CMAU5555553+42P1'
  NAD+CA+CMA'
  CNT+16:6'
  CNT+7:39650:KGM'
  UNT+28+V1'
  UNZ+1+B1'

  """

const maersk_file = """
  UNB+UNOA:2+SGSIN+MSK?+SIN:ZZZ+270107:0900+B1'
  UNH+V1'
  {tea}
  LOC+147+0140284::5'
  EQD+CN++45R1'
  LOC+147+0180186::5'
  EQD+CN++42G1'
  LOC+147+0180188::5'
  EQD+CN++22G1'
  LOC+147+0220182::5'
  EQD+CN++22G1'
  LOC+147+0220184::5'
  EQD+CN++42P1'
  EQD+CN++42P1'
  CNT+16:6'
  CNT+7:18250:KGM'
  UNT+21+V1'
  UNZ+1+B1'

  """

const ship_report = """
  maersk\t1
  cma-cgm\t1
  one\t0
  (nobody)\t4
  14\tno-owner\t0180186\tTGHU1111119
  16\tunknown-line\t0180188\tHLXU2222220\tHLC
  19\tmixed-owners\t0220182\tMSKU3333331\tMSK\tCMA
  23\trepeats\t0220184\tCMAU4444442\tCMA

  """

fn expect_maersk_file(expected: Str) {
  expect read_file("out/maersk.edi") == expected
  expect run_command("--layout layout.json --line MSK --line MAEU out/maersk.edi").stdout
    == expected
}

test "a ship is shared among a roster's lines, and nobody's boxes are listed" with scenarios {
  with_roster(baplie_json(), () => {
    write_file("ship", ship)
    (operand, input) = each(("", ship), (" -", ship), (" ship", ""))
    expect run_command(for_roster + operand, input: input) == CommandResult { stdout: ship_report }
    expect names_in("out") == ["cma-cgm.edi", "maersk.edi", "one.edi"]
    expect_maersk_file(maersk_file)
    expect read_file("out/cma-cgm.edi")
      == run_command("--layout layout.json --line CMA ship").stdout
    expect read_file("out/one.edi")
      == run_command("--layout layout.json --line ONE ship").stdout.replace("LINES", "ONEY")
  })
}

test "a box in pounds counts in its own line's total, and changes no other file" with scenarios {
  with_roster(baplie_json(), () => {
    input = ship.replace("KGM:18250", "LBR:44000").replace("39650", "41358")
    expect run_command(for_roster, input: input) == CommandResult { stdout: ship_report }
    expect_maersk_file(
      maersk_file.replace("KGM:18250", "LBR:44000").replace("CNT+7:18250", "CNT+7:19958.06428")
    )
    cma_share = run_command("--layout layout.json --line CMA", input: ship).stdout
    expect read_file("out/cma-cgm.edi") == cma_share and cma_share.contains("CNT+7:21400:KGM'")
  })
}

test "a box that names two lines in one element is nobody's" with scenarios {
  with_roster(baplie_json(), () => {
    write_file("roster.json", changed(three_lines, [("MSK+SIN", "MSK*SIN")]))
    start = "UNA:+.?*'{unb}UNH+V1'"
      + "LOC+147+0100282::5'FTX+AAA+++5* TEA'EQD+CN+MSKU1234565+22G1'NAD+CA+MSK:172:20*MAEU:172:20'"
    input = start
      + "LOC+147+0140284::5'FTX+AAA+++VACCINES'EQD+CN+CMAU7654327+45R1'NAD+CA+MSK:172:20*CMA:172:20'"
      + "LOC+147+0180186::5'EQD+CN+TGHU1111119+42G1'NAD+CA+MSK?*CMA:172:20'UNT+13+V1'UNZ+1+B1'"
    expect run_command(for_roster, input: input) == CommandResult {
      stdout: "maersk\t1\ncma-cgm\t0\none\t0\n(nobody)\t2\n"
        + "7\tmixed-owners\t0140284\tCMAU7654327\tMSK\tCMA\n"
        + "11\tunknown-line\t0180186\tTGHU1111119\tMSK*CMA\n",
    }

    expect_maersk_file(
      start.replace("LINES", "MSK?*SIN")
        + "LOC+147+0140284::5'EQD+CN++45R1'LOC+147+0180186::5'EQD+CN++42G1'UNT+10+V1'UNZ+1+B1'"
    )
  })
}

const load_lists = """
  UNB+UNOA:2'
  UNG+COPRAR+SGSIN+LINES+270107:0900+G1'
  UNH+V1'
  EQD+CN+CMAU7654327'
  NAD+CF+CMA'
  EQD+CN+MSKU1234565'
  NAD+CF+MSK'
  CNT+16:2'
  UNT+7+V1'
  UNE+1+G1'
  UNZ+1+B1'

  """
  + "UNA>|,! ~UNB|UNOA>2|SGSIN|LINES||B2~UNG|COPRAR|SGSIN|LINES||G2~UNH|V2~"
  + "EQD|CN|MAEU2222228~NAD|CF|MAEU~EQD|CN|A!|B\tCé~NAD|CF|MSK~NAD|CF~UNT|7|V2~UNE|1|G2~UNZ|1|B2~"

const maersk_load_lists = """
  UNB+UNOA:2++MSK?+SIN'
  UNG+COPRAR+SGSIN+MSK?+SIN+270107:0900+G1'
  UNH+V1'
  EQD+CN+MSKU1234565'
  NAD+CF+MSK'
  CNT+16:1'
  UNT+5+V1'
  UNE+1+G1'
  UNZ+1+B1'

  """
  + "UNA>|,! ~UNB|UNOA>2|SGSIN|MSK+SIN||B2~UNG|COPRAR|SGSIN|MSK+SIN||G2~UNH|V2~"
  + "EQD|CN|MAEU2222228~NAD|CF|MAEU~UNT|4|V2~UNE|1|G2~UNZ|1|B2~"

test "an empty share has no file, and a folder that exists is left alone" with scenarios {
  with_roster(coprar_json(), () => {
    expect run_command(for_roster, input: load_lists) == CommandResult {
      stdout: "maersk\t2\ncma-cgm\t1\none\t0\n(nobody)\t1\n17\tmixed-owners\t\tA|B?C??\tMSK\t\n",
    }

    expect run_command(for_roster, input: each(load_lists, "damaged"))
      == refusal(2, `"out": it already exists`)
    expect names_in("out") == ["cma-cgm.edi", "maersk.edi"]
    expect_maersk_file(maersk_load_lists)
  })
}

test "the folder is made even if every share is empty" with scenarios {
  with_roster(baplie_json(), () => {
    expect run_command(for_roster, input: "{unb}UNZ+0+B1'")
      == CommandResult { stdout: "maersk\t0\ncma-cgm\t0\none\t0\n(nobody)\t0\n" }
    expect names_in("out").is_empty() and run_command(for_roster, input: ship).exit_code == 2
  })
}

const box_in_short_tons = """
  UNB+UNOA:2+SGSIN+LINES+270107:0900+B1'
  UNH+V1'
  LOC+147+0100282'
  MEA+VGM++KGM:18250'
  EQD+CN+MSKU1234565+22G1'
  NAD+CA+MSK'
  LOC+147+0140284'
  MEA+VGM++STN:23.5'
  EQD+CN+TGHU1111119+45R1'
  NAD+CA+CMA'
  CNT+7:0:KGM'
  UNT+11+V1'
  UNZ+1+B1'

  """

test "if any line's share is refused, there's no report and no folder" with scenarios {
  with_roster(baplie_json(), () => {
    expect run_command(for_roster, input: box_in_short_tons)
      == refusal(1, "segment 8 (line 8): the weight's unit isn't one of the layout's units")
    expect run_command(for_roster, input: "{ship}UNB'") == refusal(
      1,
      "segment 31 (line 31): the input ends here, before the trailer that closes the batch",
    )
    expect run_command(for_roster, input: "")
      == refusal(1, "segment 1 (line 1): the input has no batch")
    expect run_command(for_roster, input: "UNA:+.  'UNB'UNH'LOC+147+1'UNT+3'UNZ+1'") == refusal(
      1,
      "segment 1 (line 1): the address MSK+SIN needs an escape, and the input has none here",
    )

    // No total needs the weight of nobody's box, and the folder's name is still free.
    expect run_command(for_roster, input: box_in_short_tons.replace("CMA", "cma"))
      == CommandResult {
        stdout: "maersk\t1\ncma-cgm\t0\none\t0\n(nobody)\t1\n7\tunknown-line\t0140284\tTGHU1111119\tcma\n",
      }
  })
}

test "a total weight that's far off draws one warning, with a roster too" with scenarios {
  with_roster(baplie_json(), () => {
    box = "LOC+147+0100282::5'MEA+AAE+VGM+KGM:19958'EQD+CN+MSKU1234565+22G1'NAD+CA+MSK'"
    input = "{unb}UNH+V1'{box}CNT+7:19958:KGM'UNT+7+V1'UNZ+1+B1'"
    stderr = "carrier-share: segment 7 (line 1): "
      + "the trailer's total weight is more than 1% off what its boxes weigh\n"
    expect run_with(baplie_json(), input)
      == CommandResult { stdout: input.replace("7:19958", "7:0"), stderr }
    expect run_command(for_roster, input: input)
      == CommandResult { stdout: "maersk\t1\ncma-cgm\t0\none\t0\n(nobody)\t0\n", stderr }

    twice = input.replace("AAE+VGM+", "VGM++LBR:44000'MEA+VGM++").replace("UNT+7", "UNT+8")
    expect run_with(baplie_json(), twice) == CommandResult {
      stdout: twice.replace("7:19958", "7:39916.06428"),
      stderr: stderr.replace("segment 7", "segment 8"),
    }
  })
}

test "a wrong count leaves no report and no folder" with scenarios {
  with_roster(baplie_json(), () => {
    expect run_command(for_roster, input: ship.replace("UNT+28", "UNT+27")) == refusal(
      1,
      "segment 29 (line 29): the trailer's count isn't what arrived, so the input may be damaged",
    )
    expect run_command(for_roster, input: ship).exit_code == 0
  })
}

test "a wrong roster, or a wrong use of one, exits with 2" with scenarios {
  with_roster(baplie_json(), () => {
    write_file("small.json", small_json())
    write_file(
      "shared.json",
      `[{"name": "maersk", "codes": ["MSK", "MAEU"]}, {"name": "sealand", "codes": ["SEJ", "MAEU"]}]`,
    )
    for arguments in [
      "--layout layout.json --roster roster.json",
      "--layout layout.json --into out",
      "{for_msk} --into out",
      "{for_msk} --roster roster.json",
      "{for_roster} --line MSK",
      "{for_roster} --out new",
      "{for_roster} missing",
      "{for_roster}/below",
      for_roster.replace("into out", "into old"),
      for_roster.replace("roster.json", "missing"),
      for_roster.replace("roster.json", "shared.json"),
      for_roster.replace("layout.json", "small.json"),
    ] {
      result = run_command(arguments, input: ship)
      expect result.exit_code == 2 and result.stdout == ""
    }

    expect read_file("old") == "the last share" and read_file("new") is none
    expect run_command(for_roster, input: ship).exit_code == 0
  })
}

test "a layout whose address would replace a reference exits with 2" with scenarios {
  with_roster(baplie_json([(`UNB+++{recipient}`, `UNB+++++{recipient}`)]), () => {
    expect run_command(each(for_roster, "--layout layout.json --line MSK"), input: ship) == refusal(
      2,
      `the layout is invalid: "groups[0]": has a recipient in the same place as its reference`,
    )
  })
}

test "whatever fails, the folder is complete or isn't there" with scenarios {
  with_roster(baplie_json(), () => check_all_or_nothing(for_roster, input: ship))
}

test "of two runs into one folder, only one saves it" with scenarios {
  with_roster(baplie_json(), () => {
    scenarios.check_concurrent("{for_roster} in", for_roster, second_input: ship)
  })
}

const tea_box = "LOC+147+0100282::5'MEA+VGM++KGM:18250'EQD+CN+MSKU1234565+22G1'NAD+CA+MSK'"

test "a count that's too high is named before a wrong reference, and a low one after"
    with scenarios {
  with_tool(() => {
    start = "{unb}UNH+V2'{tea_box}"
    expect run_with(baplie_json(), "{start}UNT+7+V3'UNZ+1+B1'") == refusal(
      1,
      "segment 7 (line 1): the trailer counts more than arrived, so some of the input may be lost",
    )
    expect run_with(baplie_json(), "{start}UNT+5+V3'UNZ+1+B1'") == refusal(
      1,
      "segment 7 (line 1): the trailer's reference isn't the voyage's, so some of the input may be lost",
    )
  })
}

test "each total is checked and rewritten by its own pattern" with scenarios {
  with_tool(() => {
    rules = baplie_json([(`UNZ+{children}+*`, `UNZ+{children}+*+{weight}:{unit}`)])
    start = "{unb}UNH+V1'{tea_box}LOC+147+0140284::5'"
    input = "{start}FTX+AAA+++VACCINES'MEA+VGM++KGM:21400'EQD+CN+CMAU7654327+45R1'NAD+CA+CMA'"
      + "CNT+7:39.65:TNE'CNT+8:2'CNT+16:2'UNT+14+V1'UNZ+1+B1+41:TNE'"
    expect run_with(rules, input) == CommandResult {
      stdout: "{start}EQD+CN++45R1'CNT+7:18250:KGM'CNT+16:2'UNT+10+V1'UNZ+1+B1+18250:KGM'",
      stderr: "carrier-share: segment 16 (line 1): "
        + "the trailer's total weight is more than 1% off what its boxes weigh\n",
    }
  })
}

test "after_owner starts over with each box, and applies after an empty owner" with scenarios {
  with_tool(() => {
    second = "LOC+147+0140284::5'FTX+AAA+++VACCINES'NAD+CA'MEA+VGM++KGM:21400'"
    expect run_with(baplie_json(), "{unb}UNH+V1'{tea_box}{second}UNT+10+V1'UNZ+1+B1'")
      == refusal(1, "segment 10 (line 1): {after_owner}")
  })
}

test "an owner pattern's code may be in any repetition, but has to be in one" with scenarios {
  with_roster(baplie_json([(`{line}`, `{line}:172`)]), () => {
    write_file(
      "roster.json",
      `[{"name": "maersk", "codes": ["MSK", "MAEU"]}, {"name": "cma-cgm", "codes": ["CMA"]}]`,
    )
    input = "UNA:+.?*'{unb}UNH+V1'LOC+147+1'NAD+CA+MSK:172*MAEU:172'LOC+147+2'NAD+CA+CMA*MSK:172'"
      + "LOC+147+3'NAD+CA+MSK:160*CMA:160'LOC+147+4'EQD+CN+A'EQD+CN+B'NAD+CA+CMA:172*CMA:172'"
      + "UNT+12+V1'UNZ+1+B1'"
    expect run_command(for_roster, input: input) == CommandResult {
      stdout: "maersk\t1\ncma-cgm\t0\n(nobody)\t3\n"
        + "5\tmixed-owners\t2\t\tCMA\tMSK\n7\tno-owner\t3\t\n9\trepeats\t4\tA\tCMA\tCMA\n",
    }

    expect names_in("out") == ["cma-cgm.edi", "maersk.edi"]
    (name, codes) = each(("maersk", "--line MSK --line MAEU"), ("cma-cgm", "--line CMA"))
    expect read_file("out/{name}.edi")
      == run_command("--layout layout.json {codes}", input: input).stdout
  })
}

test "an address with a repetition separator is refused if there's no escape" with scenarios {
  with_roster(baplie_json(), () => {
    write_file("roster.json", `[{"name": "maersk", "codes": ["MSK"], "address": "MSK*SIN"}]`)
    input = "UNA:+. *'{unb}UNH+V1'{tea_box}UNT+6+V1'UNZ+1+B1'"
    expect run_command(for_roster, input: input) == refusal(
      1,
      "segment 1 (line 1): the address MSK*SIN needs an escape, and the input has none here",
    )
    expect names_in("out").is_empty() and run_command(for_roster, input: ship).exit_code == 0
  })
}

test "escapes, line endings and a byte order mark survive in slots and trailers" with scenarios {
  with_tool(() => {
    start =
      "\u{FEFF}{unb}\r\nUNH+V?+1'\r\nLOC+147+1'\r\nEQD+CN+MSKU1+22G1'\r\nNAD+CA+M?SK:172*CMA'\r\n"
    theirs = "LOC+147+2?:A??::5:X'\r\nEQD+CN+CMAU?+2+45?'R1+++5'\r\nNAD+CA+CMA'\r\n"
    slot = "LOC+147+2?:A??::5'\r\nEQD+CN++45?'R1'\r\n"
    expect run_with(baplie_json(), "{start}{theirs}UNT+8+V?+1'\r\nUNZ+1+B1'\r\n")
      == CommandResult { stdout: "{start}{slot}UNT+7+V?+1'\r\nUNZ+1+B1'\r\n" }
  })
}

test "a box's warning comes before its total's, and both before a refused weight" with scenarios {
  with_tool(() => {
    rules = baplie_json([(`"EQD+CN++*"`, `"EQD+CN++*", "MEA+WT++*:*"`)])
    box = "LOC+147+1'MEA+WT++STN:1'MEA+VGM++KGM:907'"
    lines = [
      "segment 3 (line 1): the box is treated as another line's, since it names no owner",
      "segment 6 (line 1): the trailer's total weight is more than 1% off what its boxes weigh",
      "segment 4 (line 1): the weight's unit isn't one of the layout's units",
    ]
    expect run_with(rules, "{unb}UNH+V1'{box}CNT+7:1:KGM'UNT+6+V1'UNZ+1+B1'") == CommandResult {
      exit_code: 1,
      stderr: lines.map(line => "carrier-share: {line}\n").join(""),
    }
  })
}
