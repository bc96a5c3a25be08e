// These tests run the real main on a simulated machine, and try its options, files and exit codes.
// Those in command/ use the same machine for damaged input, weights and rosters.
import server/scenarios { CommandResult, check_all_or_nothing, read_file, run_command, write_file }
import ./command/samples { small_json, unb }
import ./helpers { baplie_json, stowage }

pub const for_msk = "--layout baplie.json --line MSK"

pub fn with_tool(scene: fn()) {
  scenarios.run(
    main,
    autostart: false,
    files: [("baplie.json", baplie_json()), ("in", stowage), ("old", "the last share")],
    scene,
  )
}

pub fn run_with(layout_json: Str, input: Str) -> CommandResult {
  write_file("layout.json", layout_json)
  run_command("--layout layout.json --line MSK", input: input)
}

pub fn refusal(exit_code: Int, message: Str) -> CommandResult {
  CommandResult { exit_code, stderr: "carrier-share: {message}\n" }
}

const msk_share = """
  UNA:+.? '
  UNB+UNOA:2+SGSIN+LINES+270107:0900+B1'
  UNH+V1+BAPLIE:D:95B:UN:SMDG22'
  BGM++PLAN1+9'
  TDT+20+012W+++CMA:172:20+++9000001:146:11:STRAITS STAR'
  LOC+5+SGSIN:139:6'
  LOC+147+0100282::5'
  FTX+AAA+++O?'NEIL?'S TEA?: GREEN ?+ BLACK'
  MEA+VGM++KGM:18250'
  EQD+CN+MSKU1234565+22G1+++5'
  NAD+CA+MSK:172:20'
  LOC+147+0140284::5'
  EQD+CN++45R1'
  LOC+147+0180186::5'
  EQD+CN++42G1'
  CNT+16:3'
  CNT+7:18250:KGM'
  UNT+16+V1'
  UNZ+1+B1'

  """

const box_warning = "carrier-share: segment 18 (line 19): "
  + "the box is treated as another line's, since it names no owner\n"

test "a share is read from a file or standard input, and printed or saved" with scenarios {
  with_tool(() => {
    printed = CommandResult { stdout: msk_share, stderr: box_warning }
    expect run_command("{for_msk} in") == printed
    expect run_command(for_msk, input: stowage) == printed
    expect run_command("{for_msk} -", input: stowage) == printed
    expect run_command("{for_msk} in --out old") == CommandResult { stderr: box_warning }
    expect read_file("old") == msk_share
  })
}

test "a line can have several codes" with scenarios {
  with_tool(() => {
    expect run_command("{for_msk} --line CMA in").stdout.contains("CNT+7:39650:KGM'")
  })
}

test "a batch with nothing of ours gives an empty share" with scenarios {
  with_tool(() => {
    expect run_command("{for_msk} --out old", input: "{unb}UNZ+0+B1'") == CommandResult {}
    expect read_file("old") == ""
  })
}

test "escapes, line endings and a byte order mark survive in slots and trailers" with scenarios {
  with_tool(() => {
    start =
      "\u{FEFF}{unb}\r\nUNH+V?+1'\r\nLOC+147+1'\r\nEQD+CN+MSKU1+22G1'\r\nNAD+CA+M?SK:172*CMA'\r\n"
    theirs = "LOC+147+2?:A??::5:X'\r\nEQD+CN+CMAU?+2+45?'R1+++5'\r\nNAD+CA+CMA'\r\n"
    slot = "LOC+147+2?:A??::5'\r\nEQD+CN++45?'R1'\r\n"
    expect run_with(baplie_json(), "{start}{theirs}UNT+8+V?+1'\r\nUNZ+1+B1'\r\n")
      == CommandResult { stdout: "{start}{slot}UNT+7+V?+1'\r\nUNZ+1+B1'\r\n" }
  })
}

test "damaged input exits with 1, quotes nothing, and saves nothing" with scenarios {
  with_tool(() => {
    damaged = stowage.replace("NAD+CZ+LIM PHARMA", "NAD+CZ+LIM'S PHARMA")
    complaint = "carrier-share: segment 17 (line 17): "
      + "the layout doesn't allow the segment at this point in the voyage\n"
    expect run_command("{for_msk} --out old", input: damaged)
      == CommandResult { exit_code: 1, stderr: complaint }
    expect read_file("old") == "the last share"

    printed = run_command(for_msk, input: damaged)
    expect printed.exit_code == 1 and printed.stdout == ""
  })
}

test "input with no batch exits with 1, and leaves the last share alone" with scenarios {
  with_tool(() => {
    refused = refusal(1, "segment 1 (line 1): the input has no batch")
    expect run_command("{for_msk} --out old", input: "") == refused
    expect read_file("old") == "the last share"
    expect run_command("{for_msk} --out new", input: "") == refused
    expect read_file("new") is none
    expect run_with(small_json(), " \n") == refused
  })
}

test "a wrong command line, layout or file exits with 2" with scenarios {
  with_tool(() => {
    for arguments in [
      "--layout baplie.json in",
      "--layout baplie.json --line '' in",
      "--line MSK in",
      "--layout in --line MSK in",
      "{for_msk} missing",
      "{for_msk} in --out ./in",
      "{for_msk} in --out baplie.json",
    ] {
      result = run_command(arguments)
      expect result.exit_code == 2 and result.stdout == ""
    }

    expect read_file("in") == stowage and read_file("baplie.json") == baplie_json()
  })
}

test "whatever fails, the saved share is the old one or the new one" with scenarios {
  with_tool(() => check_all_or_nothing("{for_msk} in --out old"))
}
