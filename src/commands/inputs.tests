// Reading a recording and a protocol.
import server/scenarios { run_command }
import ../main { loose, printed, refused, run_tool, trials_header, with_tool }

test "a bad recording is refused" with scenarios {
  with_tool(() => {
    expect run_command("old x") == refused(2, "\"x\": no such file or folder")
    expect run_command("old -", input: [0xff]) == refused(1, "-: it isn't UTF-8")
    expect run_tool("old", "5,1 5,0")
      == refused(1, "-: the sample at 5 ms isn't later than the one before it")

    for row in ["5,256", "-1,1", "5.5,1", "5", "1000000000000000,1"] {
      outcome = run_tool("old", row)
      expect outcome.exit_code == 1 and outcome.stderr.contains("line 2")
    }
  })
}

test "`trials` refuses two samples that have the same time" with scenarios {
  with_tool(() => {
    expect run_tool("trials", "100,1 110,0 110,2 140,0")
      == refused(1, "-: the sample at 110 ms isn't later than the one before it")
  })
}

test "a protocol file replaces the built-in one" with scenarios {
  with_tool(() => {
    expect run_tool("trials", "0,3 20,2 25,0", loose) == printed([
      trials_header,
      "1,0,3,2,,ambiguous,in another explanation it has button 2 at 14 ms in place of button 2 at 15 ms",
    ])
    expect run_command("trials overlap.csv --protocol overlap.csv")
      == refused(1, "overlap.csv: line 1: expected ROLE CODES LENGTHS, or glitch LENGTH")
  })
}

test "a protocol that gives one code two roles is refused, with its line" with scenarios {
  with_tool(() => {
    expect run_tool("trials", "100,1 150,0", "picture 1-4 50\nbutton 4 20\n")
      == refused(1, "lab.txt: line 2: code 4 is given twice")
  })
}
