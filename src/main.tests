// These tests run the real main, with the real C code, on a simulated machine.
import server/scenarios { CommandResult, run_command }

// One trial, in which button 32 is pressed while picture 2's pulse is still on.
const overlap = "time_ms,state\n100,1\n110,0\n500,2\n525,34\n530,32\n535,0\n900,128\n910,0\n"

fn with_tool(scene: fn()) {
  scenarios.run(main, autostart: false, files: [("overlap.csv", overlap)], scene)
}

fn printed(lines: [Str]) -> CommandResult { CommandResult { stdout: lines.join("\n") + "\n" } }

fn refused(exit_code: u8, message: Str) -> CommandResult {
  CommandResult { exit_code, stderr: "markers: {message}\n" }
}

test "the old decoder reads every change as an event" with scenarios {
  with_tool(() => {
    expected = printed(["time_ms,code", "100,1", "500,2", "525,34", "530,32", "900,128"])
    expect run_command("old overlap.csv") == expected
    expect run_command("old -", input: overlap) == expected
  })
}

test "a bad recording is refused" with scenarios {
  with_tool(() => {
    expect run_command("old x") == refused(2, "\"x\": no such file or folder")
    expect run_command("old -", input: [0xff]) == refused(1, "-: it isn't UTF-8")
    expect run_command("old -", input: "time_ms,state\n5,1\n5,0\n")
      == refused(1, "-: the sample at 5 ms isn't later than the one before it")

    for row in ["5,256", "-1,1", "5.5,1", "5", "1000000000000000,1"] {
      outcome = run_command("old -", input: "time_ms,state\n{row}\n")
      expect outcome.exit_code == 1 and outcome.stderr.contains("line 2")
    }
  })
}
