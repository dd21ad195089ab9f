// What `simulate` and `rehearse` print.
import server/scenarios { run_command }
import ../main { printed, refused, run_tool, with_tool }

test "a seed always gives the same session, which the decoder can read" with scenarios {
  with_tool(() => {
    session = run_tool("simulate --seed 7 --trials 20").stdout
    expect run_tool("simulate --seed 7 --trials 20").stdout == session
    expect run_tool("simulate --seed 8 --trials 20").stdout != session
    expect run_command("trials -", input: session).stdout.lines().size == 21
    expect run_tool("simulate --trials 0") == printed(["time_ms,state"])
  })
}

test "a session that's too long to record is refused" with scenarios {
  protocol = "picture 1 400000000000000\nbutton 2 5"
  with_tool(() => {
    expect run_tool(each("simulate", "rehearse"), protocol: protocol)
      == refused(1, "the session would be too long to record")
  })
}

const long_end = "picture 1-4 5\nbutton 100 20\nbutton 101 20\nend 255 20\nglitch 1\n"

const equal_lengths = """
  start 1 10-11
  picture 11-14 10-11
  button 21-22 10-11
  end 99 10-11
  glitch 1
  """

const rehearsal_header = "trial,sent_rt_ms,rt_ms,status,disagreement"

test "a rehearsal shows each decoded trial on its own sent trial's row" with scenarios {
  with_tool(() => {
    expect run_tool("rehearse --clean --seed 126 --trials 2", protocol: long_end) == printed([
      rehearsal_header,
      "1,243,243,ok,",
      "2,285,,ambiguous,in another explanation no trial begins with picture 4 at 1276 ms",
    ])

    expect run_tool("rehearse --clean --seed 110 --trials 2", protocol: long_end) == printed([
      rehearsal_header,
      "1,582,582,ok,",
      "2,,,ambiguous,in another explanation no trial begins with picture 4 at 1611 ms",
    ])

    expect run_tool("rehearse --clean --seed 1364 --trials 3", protocol: equal_lengths) == printed([
      rehearsal_header,
      "1,,,no_press,",
      "2,1,1,ok,",
      "3,9,,ambiguous,in another explanation no trial begins with start 1 at 2843 ms",
    ])

    expect run_tool("rehearse --clean --seed 7 --trials 8") == printed([
      rehearsal_header,
      "1,13,,ambiguous,in another explanation it also has button 32 at 1508 ms",
      "2,251,251,ok,",
      "3,18,,ambiguous,in another explanation it also has button 32 at 4508 ms",
      "4,686,686,ok,",
      "5,594,594,ok,",
      "6,19,,ambiguous,in another explanation it has end 128 at 9356 ms in place of end 128 at 9357 ms",
      "7,233,233,ok,",
      "8,14,14,ok,",
    ])
  })
}

const hidden_picture = "picture 1 8-9\npicture 24 5\nbutton 15 10-12\n"

test "a trial is missing from a rehearsal if the wires didn't show its picture" with scenarios {
  with_tool(() => {
    expect run_tool("rehearse --clean --seed 199 --trials 2", protocol: hidden_picture) == printed([
      rehearsal_header,
      "1,672,672,ok,",
      "2,,,missing,misread: the wires didn't show picture 1 at 1676 ms",
    ])

    expect run_tool("rehearse --clean --seed 251 --trials 4", protocol: hidden_picture) == printed([
      rehearsal_header,
      "1,547,547,ok,",
      "2,,,missing,misread: the wires didn't show picture 1 at 1550 ms",
      "3,,,no_press,",
      "4,461,461,ok,",
    ])

    expect run_tool("rehearse --clean --seed 0 --trials 3", protocol: long_end) == printed([
      rehearsal_header,
      "1,558,,ambiguous,in another explanation it lacks button 101 at 2110 ms and end 255 at 2329 ms",
      "2,258,,missing,misread: the wires didn't show picture 3 at 1852 ms",
      "3,,,ambiguous,in another explanation it also has button 101 at 3133 ms",
    ])
  })
}
