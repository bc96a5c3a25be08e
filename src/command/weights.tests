// How the command reads weights, totals them, and warns of a total that's far off.
import server/scenarios { CommandResult }
import ../helpers { baplie_json, stowage }
import ../main { refusal, run_with, with_tool }
import ./samples { our_box, small_json, tea_box, their_box, unb }

test "a total names its unit only if the input's did" with scenarios {
  with_tool(() => {
    first = "UNB+X'UNH+?7'{our_box("TNE:9.5")}"
    second = "UNH+8'{our_box("KGM:20")}CNT+7:20'UNT+7'UNZ+2+B1'"
    input = "{first}{their_box}CNT+7:10:TNE'UNT+11+7'{second}"
    expect run_with(small_json([(":KGM", `:{unit}`)]), input)
      == CommandResult { stdout: "{first}CNT+7:9500:KGM'UNT+7+7'{second}" }
  })
}

test "a layout's own decimal mark is read and written" with scenarios {
  with_tool(() => {
    commas = small_json([(`"groups"`, `"delimiters": { "decimal": "," }, "groups"`)])
    start = "{unb}UNH+1'{our_box("KGM:20,25")}"
    expect run_with(commas, "{start}{their_box}CNT+7:520,25:KGM'UNT+11+1'UNZ+1+B1'")
      == CommandResult { stdout: "{start}CNT+7:20,25:KGM'UNT+7+1'UNZ+1+B1'" }
  })
}

test "a total may mix pounds with other units, and the boxes go out as they came" with scenarios {
  with_tool(() => {
    start = "{unb}UNH+V1'{our_box("LBR:44000")}{our_box("KGM:18250")}{our_box("TNE:2.5")}"
    input = "{start}{their_box.replace("KGM:500", "LBR:30000")}CNT+16:4'CNT+7:119746:LBR'UNT+20+V1'UNZ+1+B1'"
    expect run_with(baplie_json(), input) == CommandResult {
      stdout: "{start}LOC+147+2'EQD+CN++22G1'CNT+16:4'CNT+7:40708.06428:KGM'UNT+18+V1'UNZ+1+B1'",
    }

    expect run_with(baplie_json(), input.replace("KGM:18250", "STN:20"))
      == refusal(1, "segment 8 (line 1): the weight's unit isn't one of the layout's units")
  })
}

test "pounds count in a slot and at any depth, with the batch's decimal mark" with scenarios {
  with_tool(() => {
    rules = baplie_json([
      (`"UNB",`, `"UNB", "totals": ["CNT+99:{weight}:{unit}"],`),
      (`"EQD+CN++*"`, `"EQD+CN++*", "MEA+VGM++*:*"`),
    ])
    start =
      "UNA:+,? '{unb}UNH+V1'{our_box("LBR:10000'MEA+WT++KGM:2200,5")}LOC+147+2'MEA+VGM++LBR:30000'"
    second = "UNH+V2'{our_box("LBR:100")}"
    input = "{start}EQD+CN+CMAU2+22G1'NAD+CA+CMA'CNT+7:20344:KGM'UNT+12+V1'"
      + "{second}CNT+7:100:LBR'UNT+7+V2'CNT+99:20390:KGM'UNZ+2+B1'"
    share = "{start}EQD+CN++22G1'CNT+7:20344,1948:KGM'UNT+11+V1'"
      + "{second}CNT+7:45,359237:KGM'UNT+7+V2'CNT+99:20389,554037:KGM'UNZ+2+B1'"
    expect run_with(rules, input) == CommandResult { stdout: share }
  })
}

test "a size may have a decimal point, and 1.0 is size 1" with scenarios {
  with_tool(() => {
    grams = baplie_json([(`"KGM": 1, "TNE": 1000`, `"KGM": 1.0, "TNE": 1000.0, "GRM": 0.001`)])
    start = "{unb}UNH+V1'{our_box("TNE:2'MEA+WT++GRM:1500'MEA+WT++KGM:7")}"
    expect run_with(grams, "{start}CNT+7:2:TNE'UNT+9+V1'UNZ+1+B1'")
      == CommandResult { stdout: "{start}CNT+7:2008.5:KGM'UNT+9+V1'UNZ+1+B1'" }
  })
}

test "each total is checked and rewritten by its own pattern" with scenarios {
  with_tool(() => {
    rules = baplie_json([(`UNZ+{children}+*`, `UNZ+{children}+*+{weight}:{unit}`)])
    start = "{unb}UNH+V1'{tea_box}LOC+147+0140284::5'"
    input = "{start}FTX+AAA+++VACCINES'MEA+VGM++KGM:21400'EQD+CN+CMAU7654327+45R1'NAD+CA+CMA'"
      + "CNT+7:39.65:TNE'CNT+8:2'CNT+16:2'UNT+14+V1'UNZ+1+B1+41:TNE'"
    expect run_with(rules, input) == CommandResult {
      stdout: "{start}EQD+CN++45R1'CNT+7:18250:KGM'CNT+16:2'UNT+10+V1'UNZ+1+B1+18250:KGM'",
      stderr: "carrier-share: segment 16 (line 1): "
        + "the trailer's total weight is more than 1% off what its boxes weigh\n",
    }
  })
}

test "a box in an unlisted unit goes out as usual if no total needs its weight" with scenarios {
  with_tool(() => {
    first = "{unb}UNH+1'{our_box("LBR:40000")}"
    second = "UNH+2'{our_box("KGM:20")}"
    input = "{first}{their_box}UNT+10+1'{second}{their_box}CNT+7:520:KGM'UNT+11+2'UNZ+2+B1'"
    expect run_with(small_json(), input)
      == CommandResult { stdout: "{first}UNT+6+1'{second}CNT+7:20:KGM'UNT+7+2'UNZ+2+B1'" }
  })
}

test "a box in an unlisted unit is refused, at its weight, if a total needs that" with scenarios {
  with_tool(() => {
    boxes = our_box("LBR:40000") + our_box("KGM:20")
    expect run_with(small_json(), "{unb}UNH+1'{boxes}CNT+7:18164:KGM'UNT+11+1'UNZ+1+B1'")
      == refusal(1, "segment 4 (line 1): the weight's unit isn't one of the layout's units")
  })
}

test "a box's warning comes before its total's, and both before a refused weight" with scenarios {
  with_tool(() => {
    rules = baplie_json([(`"EQD+CN++*"`, `"EQD+CN++*", "MEA+WT++*:*"`)])
    box = "LOC+147+1'MEA+WT++STN:1'MEA+VGM++KGM:907'"
    lines = [
      "segment 3 (line 1): the box is treated as another line's, since it names no owner",
      "segment 6 (line 1): the trailer's total weight is more than 1% off what its boxes weigh",
      "segment 4 (line 1): the weight's unit isn't one of the layout's units",
    ]
    expect run_with(rules, "{unb}UNH+V1'{box}CNT+7:1:KGM'UNT+6+V1'UNZ+1+B1'") == CommandResult {
      exit_code: 1,
      stderr: lines.map(line => "carrier-share: {line}\n").join(""),
    }
  })
}

test "a trailer can't total weights that the layout doesn't read" with scenarios {
  with_tool(() => {
    weightless = small_json([
      (`"weight": ["MEA+WT++{unit}:{weight}"], "units": { "KGM": 1, "TNE": 1000 },`, ""),
      (`"totals": ["CNT+7:{weight}:KGM"],`, ""),
      (`UNT+{segments}+*`, `UNT+{segments}+*+{weight}`),
    ])
    expect run_with(weightless, "{unb}UNH+1'{our_box("KGM:20")}UNT+6+1+20'UNZ+1+B1'") == refusal(
      2,
      `the layout is invalid: a trailer has {weight}, but the container has no weight`,
    )
  })
}

test "a size of 0 exits with 2, even if no weight is in that unit" with scenarios {
  with_tool(() => {
    expect run_with(baplie_json([("1000", "0.0")]), stowage) == refusal(
      2,
      `the layout is invalid: "container.units.*, line 29": `
        + "must be a number above 0, with no exponent and at most 8 decimal places",
    )
  })
}

test "a weight pattern that names pounds by a code exits with 2" with scenarios {
  with_tool(() => {
    rules = baplie_json([(`VGM++{unit}`, "VGM++KGM"), (`WT++{unit}`, "VGM++LBR")])
    box = "LOC+147+0100282::5'MEA+VGM++LBR:44000'EQD+CN+MSKU1234565+22G1'NAD+CA+MSK'"
    expect run_with(rules, "{unb}UNH+V1'{box}CNT+7:19958:KGM'UNT+7+V1'UNZ+1+B1'") == refusal(
      2,
      `the layout is invalid: "container": has a weight with no {unit} that names a unit whose size isn't 1`,
    )
  })
}
