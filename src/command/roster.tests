// How the command shares a ship among a roster's lines.
import server/scenarios { CommandResult, check_all_or_nothing, read_file, run_command, write_file }
import ../helpers { baplie_json, changed, coprar_json }
import ../main { for_msk, refusal, run_with, with_tool }
import ./samples { small_json, tea_box, unb }

const for_roster = "--layout layout.json --roster roster.json --into out"

const three_lines = `[{"name": "maersk", "codes": ["MSK", "MAEU"], "address": "MSK+SIN"},`
  + ` {"name": "cma-cgm", "codes": ["CMA"]}, {"name": "one", "codes": ["ONE"], "address": "ONEY"}]`

fn with_roster(layout_json: Str, scene: fn()) {
  with_tool(() => {
    write_file("layout.json", layout_json)
    write_file("roster.json", three_lines)
    scene()
  })
}

// The names in a folder of the simulated machine.
fn names_in(folder: Str) -> List<Text> {
  scenarios.main_host().edit_disk(disk => {
    disk.files.keys()
      .filter_map(path => path.strip_prefix("{folder}/").map(name => "{name}"))
      .sorted()
  })
}

fn expect_maersk_file(expected: Str) {
  expect read_file("out/maersk.edi") == expected
  expect run_command("--layout layout.json --line MSK --line MAEU out/maersk.edi").stdout
    == expected
}

const tea = """
  LOC+147+0100282::5'
  FTX+AAA+++O?'NEIL?'S TEA'
  MEA+VGM++KGM:18250'
  EQD+CN+MSKU1234565+22G1'
  NAD+CA+MSK'
  NAD+CA+MAEU'
  """

const ship = """
  UNB+UNOA:2+SGSIN+LINES:ZZZ+270107:0900+B1'
  UNH+V1'
  {tea}
  LOC+147+0140284::5'
  FTX+AAA+++VACCINES'
  MEA+VGM++KGM:21400'
  EQD+CN+CMAU7654327+45R1'
  NAD+CA+CMA'
  LOC+147+0180186::5'
  EQD+CN+TGHU1111119+42G1'
  LOC+147+0180188::5'
  EQD+CN+HLXU2222220+22G1'
  NAD+CA+HLC'
  LOC+147+0220182::5'
  EQD+CN+MSKU3333331+22G1'
  NAD+CA+MSK'
  NAD+CA+CMA'
  LOC+147+0220184::5'
  EQD+CN+CMAU4444442+42P1'
  EQD+CN+CMAU5555553+42P1'
  NAD+CA+CMA'
  CNT+16:6'
  CNT+7:39650:KGM'
  UNT+28+V1'
  UNZ+1+B1'

  """

const maersk_file = """
  UNB+UNOA:2+SGSIN+MSK?+SIN:ZZZ+270107:0900+B1'
  UNH+V1'
  {tea}
  LOC+147+0140284::5'
  EQD+CN++45R1'
  LOC+147+0180186::5'
  EQD+CN++42G1'
  LOC+147+0180188::5'
  EQD+CN++22G1'
  LOC+147+0220182::5'
  EQD+CN++22G1'
  LOC+147+0220184::5'
  EQD+CN++42P1'
  EQD+CN++42P1'
  CNT+16:6'
  CNT+7:18250:KGM'
  UNT+21+V1'
  UNZ+1+B1'

  """

const ship_report = """
  maersk\t1
  cma-cgm\t1
  one\t0
  (nobody)\t4
  14\tno-owner\t0180186\tTGHU1111119
  16\tunknown-line\t0180188\tHLXU2222220\tHLC
  19\tmixed-owners\t0220182\tMSKU3333331\tMSK\tCMA
  23\trepeats\t0220184\tCMAU4444442\tCMA

  """

const load_lists = """
  UNB+UNOA:2'
  UNG+COPRAR+SGSIN+LINES+270107:0900+G1'
  UNH+V1'
  EQD+CN+CMAU7654327'
  NAD+CF+CMA'
  EQD+CN+MSKU1234565'
  NAD+CF+MSK'
  CNT+16:2'
  UNT+7+V1'
  UNE+1+G1'
  UNZ+1+B1'

  """
  + "UNA>|,! ~UNB|UNOA>2|SGSIN|LINES||B2~UNG|COPRAR|SGSIN|LINES||G2~UNH|V2~"
  + "EQD|CN|MAEU2222228~NAD|CF|MAEU~EQD|CN|A!|B\tCé~NAD|CF|MSK~NAD|CF~UNT|7|V2~UNE|1|G2~UNZ|1|B2~"

const maersk_load_lists = """
  UNB+UNOA:2++MSK?+SIN'
  UNG+COPRAR+SGSIN+MSK?+SIN+270107:0900+G1'
  UNH+V1'
  EQD+CN+MSKU1234565'
  NAD+CF+MSK'
  CNT+16:1'
  UNT+5+V1'
  UNE+1+G1'
  UNZ+1+B1'

  """
  + "UNA>|,! ~UNB|UNOA>2|SGSIN|MSK+SIN||B2~UNG|COPRAR|SGSIN|MSK+SIN||G2~UNH|V2~"
  + "EQD|CN|MAEU2222228~NAD|CF|MAEU~UNT|4|V2~UNE|1|G2~UNZ|1|B2~"

const box_in_short_tons = """
  UNB+UNOA:2+SGSIN+LINES+270107:0900+B1'
  UNH+V1'
  LOC+147+0100282'
  MEA+VGM++KGM:18250'
  EQD+CN+MSKU1234565+22G1'
  NAD+CA+MSK'
  LOC+147+0140284'
  MEA+VGM++STN:23.5'
  EQD+CN+TGHU1111119+45R1'
  NAD+CA+CMA'
  CNT+7:0:KGM'
  UNT+11+V1'
  UNZ+1+B1'

  """

test "a ship is shared among a roster's lines, and nobody's boxes are listed" with scenarios {
  with_roster(baplie_json(), () => {
    write_file("ship", ship)
    (operand, input) = each(("", ship), (" -", ship), (" ship", ""))
    expect run_command(for_roster + operand, input: input) == CommandResult { stdout: ship_report }
    expect names_in("out") == ["cma-cgm.edi", "maersk.edi", "one.edi"]
    expect_maersk_file(maersk_file)
    expect read_file("out/cma-cgm.edi")
      == run_command("--layout layout.json --line CMA ship").stdout
    expect read_file("out/one.edi")
      == run_command("--layout layout.json --line ONE ship").stdout.replace("LINES", "ONEY")
  })
}

test "an empty share has no file, and a folder that exists is left alone" with scenarios {
  with_roster(coprar_json(), () => {
    expect run_command(for_roster, input: load_lists) == CommandResult {
      stdout: "maersk\t2\ncma-cgm\t1\none\t0\n(nobody)\t1\n17\tmixed-owners\t\tA|B?C??\tMSK\t\n",
    }

    expect run_command(for_roster, input: each(load_lists, "damaged"))
      == refusal(2, `"out": it already exists`)
    expect names_in("out") == ["cma-cgm.edi", "maersk.edi"]
    expect_maersk_file(maersk_load_lists)
  })
}

test "the folder is made even if every share is empty" with scenarios {
  with_roster(baplie_json(), () => {
    expect run_command(for_roster, input: "{unb}UNZ+0+B1'")
      == CommandResult { stdout: "maersk\t0\ncma-cgm\t0\none\t0\n(nobody)\t0\n" }
    expect names_in("out").is_empty() and run_command(for_roster, input: ship).exit_code == 2
  })
}

test "a box that names two lines in one element is nobody's" with scenarios {
  with_roster(baplie_json(), () => {
    write_file("roster.json", changed(three_lines, [("MSK+SIN", "MSK*SIN")]))
    start = "UNA:+.?*'{unb}UNH+V1'"
      + "LOC+147+0100282::5'FTX+AAA+++5* TEA'EQD+CN+MSKU1234565+22G1'NAD+CA+MSK:172:20*MAEU:172:20'"
    input = start
      + "LOC+147+0140284::5'FTX+AAA+++VACCINES'EQD+CN+CMAU7654327+45R1'NAD+CA+MSK:172:20*CMA:172:20'"
      + "LOC+147+0180186::5'EQD+CN+TGHU1111119+42G1'NAD+CA+MSK?*CMA:172:20'UNT+13+V1'UNZ+1+B1'"
    expect run_command(for_roster, input: input) == CommandResult {
      stdout: "maersk\t1\ncma-cgm\t0\none\t0\n(nobody)\t2\n"
        + "7\tmixed-owners\t0140284\tCMAU7654327\tMSK\tCMA\n"
        + "11\tunknown-line\t0180186\tTGHU1111119\tMSK*CMA\n",
    }

    expect_maersk_file(
      start.replace("LINES", "MSK?*SIN")
        + "LOC+147+0140284::5'EQD+CN++45R1'LOC+147+0180186::5'EQD+CN++42G1'UNT+10+V1'UNZ+1+B1'"
    )
  })
}

test "an owner pattern's code may be in any repetition, but has to be in one" with scenarios {
  with_roster(baplie_json([(`{line}`, `{line}:172`)]), () => {
    write_file(
      "roster.json",
      `[{"name": "maersk", "codes": ["MSK", "MAEU"]}, {"name": "cma-cgm", "codes": ["CMA"]}]`,
    )
    input = "UNA:+.?*'{unb}UNH+V1'LOC+147+1'NAD+CA+MSK:172*MAEU:172'LOC+147+2'NAD+CA+CMA*MSK:172'"
      + "LOC+147+3'NAD+CA+MSK:160*CMA:160'LOC+147+4'EQD+CN+A'EQD+CN+B'NAD+CA+CMA:172*CMA:172'"
      + "UNT+12+V1'UNZ+1+B1'"
    expect run_command(for_roster, input: input) == CommandResult {
      stdout: "maersk\t1\ncma-cgm\t0\n(nobody)\t3\n"
        + "5\tmixed-owners\t2\t\tCMA\tMSK\n7\tno-owner\t3\t\n9\trepeats\t4\tA\tCMA\tCMA\n",
    }

    expect names_in("out") == ["cma-cgm.edi", "maersk.edi"]
    (name, codes) = each(("maersk", "--line MSK --line MAEU"), ("cma-cgm", "--line CMA"))
    expect read_file("out/{name}.edi")
      == run_command("--layout layout.json {codes}", input: input).stdout
  })
}

test "a box in pounds counts in its own line's total, and changes no other file" with scenarios {
  with_roster(baplie_json(), () => {
    input = ship.replace("KGM:18250", "LBR:44000").replace("39650", "41358")
    expect run_command(for_roster, input: input) == CommandResult { stdout: ship_report }
    expect_maersk_file(
      maersk_file.replace("KGM:18250", "LBR:44000").replace("CNT+7:18250", "CNT+7:19958.06428")
    )
    cma_share = run_command("--layout layout.json --line CMA", input: ship).stdout
    expect read_file("out/cma-cgm.edi") == cma_share and cma_share.contains("CNT+7:21400:KGM'")
  })
}

test "a total weight that's far off draws one warning, with a roster too" with scenarios {
  with_roster(baplie_json(), () => {
    box = "LOC+147+0100282::5'MEA+AAE+VGM+KGM:19958'EQD+CN+MSKU1234565+22G1'NAD+CA+MSK'"
    input = "{unb}UNH+V1'{box}CNT+7:19958:KGM'UNT+7+V1'UNZ+1+B1'"
    stderr = "carrier-share: segment 7 (line 1): "
      + "the trailer's total weight is more than 1% off what its boxes weigh\n"
    expect run_with(baplie_json(), input)
      == CommandResult { stdout: input.replace("7:19958", "7:0"), stderr }
    expect run_command(for_roster, input: input)
      == CommandResult { stdout: "maersk\t1\ncma-cgm\t0\none\t0\n(nobody)\t0\n", stderr }

    twice = input.replace("AAE+VGM+", "VGM++LBR:44000'MEA+VGM++").replace("UNT+7", "UNT+8")
    expect run_with(baplie_json(), twice) == CommandResult {
      stdout: twice.replace("7:19958", "7:39916.06428"),
      stderr: stderr.replace("segment 7", "segment 8"),
    }
  })
}

test "if any line's share is refused, there's no report and no folder" with scenarios {
  with_roster(baplie_json(), () => {
    expect run_command(for_roster, input: box_in_short_tons)
      == refusal(1, "segment 8 (line 8): the weight's unit isn't one of the layout's units")
    expect run_command(for_roster, input: "{ship}UNB'") == refusal(
      1,
      "segment 31 (line 31): the input ends here, before the trailer that closes the batch",
    )
    expect run_command(for_roster, input: "")
      == refusal(1, "segment 1 (line 1): the input has no batch")
    expect run_command(for_roster, input: "UNA:+.  'UNB'UNH'LOC+147+1'UNT+3'UNZ+1'") == refusal(
      1,
      "segment 1 (line 1): the address MSK+SIN needs an escape, and the input has none here",
    )

    // No total needs the weight of nobody's box, and the folder's name is still free.
    expect run_command(for_roster, input: box_in_short_tons.replace("CMA", "cma"))
      == CommandResult {
        stdout: "maersk\t1\ncma-cgm\t0\none\t0\n(nobody)\t1\n7\tunknown-line\t0140284\tTGHU1111119\tcma\n",
      }
  })
}

test "a wrong count leaves no report and no folder" with scenarios {
  with_roster(baplie_json(), () => {
    expect run_command(for_roster, input: ship.replace("UNT+28", "UNT+27")) == refusal(
      1,
      "segment 29 (line 29): the trailer's count isn't what arrived, so the input may be damaged",
    )
    expect run_command(for_roster, input: ship).exit_code == 0
  })
}

test "an address with a repetition separator is refused if there's no escape" with scenarios {
  with_roster(baplie_json(), () => {
    write_file("roster.json", `[{"name": "maersk", "codes": ["MSK"], "address": "MSK*SIN"}]`)
    input = "UNA:+. *'{unb}UNH+V1'{tea_box}UNT+6+V1'UNZ+1+B1'"
    expect run_command(for_roster, input: input) == refusal(
      1,
      "segment 1 (line 1): the address MSK*SIN needs an escape, and the input has none here",
    )
    expect names_in("out").is_empty() and run_command(for_roster, input: ship).exit_code == 0
  })
}

test "a wrong roster, or a wrong use of one, exits with 2" with scenarios {
  with_roster(baplie_json(), () => {
    write_file("small.json", small_json())
    write_file(
      "shared.json",
      `[{"name": "maersk", "codes": ["MSK", "MAEU"]}, {"name": "sealand", "codes": ["SEJ", "MAEU"]}]`,
    )
    for arguments in [
      "--layout layout.json --roster roster.json",
      "--layout layout.json --into out",
      "{for_msk} --into out",
      "{for_msk} --roster roster.json",
      "{for_roster} --line MSK",
      "{for_roster} --out new",
      "{for_roster} missing",
      "{for_roster}/below",
      for_roster.replace("into out", "into old"),
      for_roster.replace("roster.json", "missing"),
      for_roster.replace("roster.json", "shared.json"),
      for_roster.replace("layout.json", "small.json"),
    ] {
      result = run_command(arguments, input: ship)
      expect result.exit_code == 2 and result.stdout == ""
    }

    expect read_file("old") == "the last share" and read_file("new") is none
    expect run_command(for_roster, input: ship).exit_code == 0
  })
}

test "a layout whose address would replace a reference exits with 2" with scenarios {
  with_roster(baplie_json([(`UNB+++{recipient}`, `UNB+++++{recipient}`)]), () => {
    expect run_command(each(for_roster, "--layout layout.json --line MSK"), input: ship) == refusal(
      2,
      `the layout is invalid: "groups[0]": has a recipient in the same place as its reference`,
    )
  })
}

test "whatever fails, the folder is complete or isn't there" with scenarios {
  with_roster(baplie_json(), () => check_all_or_nothing(for_roster, input: ship))
}

test "of two runs into one folder, only one saves it" with scenarios {
  with_roster(baplie_json(), () => {
    scenarios.check_concurrent("{for_roster} in", for_roster, second_input: ship)
  })
}
