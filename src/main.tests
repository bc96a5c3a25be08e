// These tests run the real main on a simulated machine.
import server/scenarios { CommandResult, run_command }

fn with_tool(scene: fn()) {
  scenarios.run(main, autostart: false, files: [("in", "A'B'")], scene)
}

test "segments are copied, and damage is reported" with scenarios {
  with_tool(() => {
    expect run_command("in") == CommandResult { stdout: "A'B'" }
    expect run_command("", input: "A").stderr
      == "carrier-share: segment 1 (line 1): the input ends inside the segment\n"
    expect run_command("missing").exit_code == 2
  })
}
