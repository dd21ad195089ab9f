// What `trials` and `pulses` list, and what a trial's note says.
import server/scenarios { run_command }
import ../fixtures { long_pictures, many_codes, shared_wire }
import ../main { printed, run_tool, trials_header, with_tool }

test "overlapping pulses are separated and timed" with scenarios {
  with_tool(() => {
    expect run_command("trials overlap.csv") == printed([trials_header, "1,100,2,32,25,ok,"])
    expect run_command("pulses overlap.csv") == printed([
      "start_ms,end_ms,code,role,trial",
      "100,110,1,start,1",
      "500,530,2,picture,1",
      "525,535,32,button,1",
      "900,910,128,end,1",
    ])
    expect run_command("trials -", input: "time_ms,state\n") == printed([trials_header])
  })
}

test "a trial without a reaction time says why" with scenarios {
  rows = "0,1 10,0 100,2 130,0 200,128 210,0 "
    + "1000,1 1010,0 1100,34 1130,0 1200,128 1210,0 "
    + "2000,1 2010,0 2050,64 2060,0 2100,4 2130,0 2200,128 2210,0 "
    + "3000,1 3010,0 3100,9 3130,0 3150,64 3160,0 3200,128 3210,0"

  with_tool(() => {
    expect run_tool("trials", rows) == printed([
      trials_header,
      "1,0,2,,,no_press,",
      "2,1000,34,,,ambiguous,in another explanation it also has button 32 at 1101 ms",
      "3,2000,4,64,,out_of_order,its markers were start button picture end",
      "4,3000,,64,,unreadable,no valid pulses fit the wires from 3100 ms",
    ])
  })
}

test "a trial that has two presses lists both, and gets no reaction time" with scenarios {
  rows = "0,1 10,0 100,2 130,0 200,64 210,0 300,32 310,0 400,128 410,0"
  with_tool(() => {
    expect run_tool("trials", rows) == printed([
      trials_header,
      "1,0,2,64 32,,out_of_order,its markers were start picture button button end",
    ])
  })
}

test "a note says if another explanation opens the trial with another code" with scenarios {
  with_tool(() => {
    expect run_tool("trials", "0,1 5,3 15,1 20,0", "picture 2-3 10\nbutton 1 20") == printed([
      trials_header,
      "1,5,3,,,ambiguous,in another explanation no trial begins with picture 3 at 5 ms",
    ])
  })
}

test "a long picture that has a button's wire is read" with scenarios {
  rows = "100,1 110,0 500,34 900,0 1200,32 1220,0 1500,128 1510,0 "
    + "2000,1 2011,0 2500,34 3000,0 3200,32 3220,0 3500,128 3510,0 "
    + "4000,1 4010,0 4500,34 5000,0 5500,128 5510,0"

  with_tool(() => {
    expect run_tool("trials", rows, shared_wire) == printed([
      trials_header,
      "1,100,34,32,700,ok,",
      "2,2000,34,32,700,ok,",
      "3,4000,34,,,ambiguous,in another explanation it also has button 32 at 4501 ms",
    ])
  })
}

test "pulses that could hide hundreds of other codes are read" with scenarios {
  rows = "100,254 110,0 500,17 510,0 900,201 910,0 1500,255 1510,0 "
    + "2100,254 2120,0 2500,127 2520,0 2950,202 2970,0 3500,255 3520,0"

  with_tool(() => {
    expect run_tool("trials", rows, many_codes)
      == printed([trials_header, "1,100,17,201,400,ok,", "2,2100,127,202,450,ok,"])
  })
}

test "a picture that stays on for seconds is read, even with a press during it" with scenarios {
  rows = "100,16 110,0 500,15 1000,47 1120,15 2500,0 3000,128 3010,0 "
    + "4000,16 4010,0 4500,7 5500,0 6000,128 6010,0"

  with_tool(() => {
    expect run_tool("trials", rows, long_pictures)
      == printed([trials_header, "1,100,15,32,500,ok,", "2,4000,7,,,no_press,"])
  })
}

// README.md gives these as limits.
test "without starts or ends, a long picture is two, and any later press is timed" with scenarios {
  rows = "1000,1 1100,0 1500,32 1600,0 3000,2 3050,0 63000,32 63100,0 65000,4 65050,0"
  with_tool(() => {
    expect run_tool("trials", rows, "picture 1-4 50-60\nbutton 32 100\n") == printed([
      trials_header,
      "1,1000,1,,,no_press,",
      "2,1050,1,32,450,ok,",
      "3,3000,2,32,60000,ok,",
      "4,65000,4,,,no_press,",
    ])
  })
}
