// What `glitches` lists, and what spikes and dropouts do to a trial.
import server/scenarios
import ../fixtures { long_pictures }
import ../main { missing_warning, printed, run_tool, trials_header, with_tool }

const glitches_header = "start_ms,end_ms,recorded,recombined,reason"

test "each glitch is listed with its reason" with scenarios {
  with_tool(() => {
    rows = "0,2 10,0 11,2 30,0 50,8 51,0 60,8 70,0 100,1 500,0 600,2"
    expect run_tool("glitches", rows) == printed([
      glitches_header,
      "10,11,0,2,the state is brief enough to be noise",
      "50,51,8,0,the state is brief enough to be noise",
      "60,70,8,0,no valid pulses fit the wires",
      "100,500,1,0,the wires are stuck",
      "600,,2,0,the recording ends with wires high",
    ])
  })
}

test "each state of a spike is a glitch of its own" with scenarios {
  rows = "100,2 150,0 300,8 301,24 302,8 303,0 600,16 620,0 800,2 900,0 1000,32"
  with_tool(() => {
    expect run_tool("glitches", rows, "picture 2 50\nbutton 32 10\nglitch 3\n") == printed([
      glitches_header,
      "300,301,8,0,the state is brief enough to be noise",
      "301,302,24,0,the state is brief enough to be noise",
      "302,303,8,0,the state is brief enough to be noise",
      "600,620,16,0,no valid pulses fit the wires",
      "800,900,2,0,the wires are stuck",
      "1000,,32,0,the recording ends with wires high",
    ])
  })
}

test "a pulse that never ends is a glitch, however long the protocol lets it be" with scenarios {
  protocol = "picture 1 5-999999999999999\nbutton 2 5"
  with_tool(() => {
    expect run_tool("pulses", "5,1", protocol) == printed(["start_ms,end_ms,code,role,trial"])
    expect run_tool("glitches", "5,1", protocol).stdout.lines()[1..]
      == ["5,,1,0,the recording ends with wires high"]
  })
}

test "a lone spike doesn't cost a trial its time, and is still listed" with scenarios {
  rows = "100,16 110,0 300,8 301,0 500,15 1000,47 1100,15 2500,0 2600,64 2601,0 2800,128 2810,0"

  with_tool(() => {
    expect run_tool("trials", rows, long_pictures)
      == printed([trials_header, "1,100,15,32,500,ok,"])
    expect run_tool("glitches", rows, long_pictures) == printed([
      glitches_header,
      "300,301,8,0,the state is brief enough to be noise",
      "2600,2601,64,0,the state is brief enough to be noise",
    ])
  })
}

test "a lone spike is noise even if a wire stays high through its several states" with scenarios {
  rows = "100,2 150,0 300,8 301,24 302,8 303,0 600,32 610,0"
  with_tool(() => {
    expect run_tool("trials", rows, "picture 2 50\nbutton 32 10\nglitch 3")
      == printed([trials_header, "1,100,2,32,500,ok,"])
  })
}

const varied_picture = "picture 2 50-150\nbutton 32 10\nglitch 1"
const no_trial_at = "ambiguous,in another explanation no trial begins with picture 2 at"

test "a picture that a dropout may have split in two gets no reaction time" with scenarios {
  split = "100,2 160,0 161,2 220,0 600,32 610,0"
  with_tool(() => {
    expect run_tool("trials", "{split} 1000,2 1060,0 1400,32 1410,0", varied_picture) == printed([
      trials_header,
      "1,100,2,,,ambiguous,in another explanation it also has button 32 at 600 ms",
      "2,161,2,32,,{no_trial_at} 161 ms",
      "3,1000,2,32,400,ok,",
    ])

    expect run_tool("pulses", split, varied_picture) == printed([
      "start_ms,end_ms,code,role,trial",
      "100,160,2,picture,1",
      "161,220,2,picture,2",
      "600,610,32,button,2",
    ])

    expect run_tool("trials", "100,2 160,0 161,2 200,34 210,2 220,0", varied_picture) == printed([
      trials_header,
      "1,100,2,,,ambiguous,in another explanation it also has button 32 at 200 ms",
      "2,161,2,32,,{no_trial_at} 161 ms",
    ])
  })
}

test "a picture whose beginning a dropout may have cut off gets no reaction time" with scenarios {
  // With 10, the wires can't be read across the gap either.
  rows = "100,{each(2, 10)} 120,0 121,2 181,0 600,32 610,0"
  with_tool(() => {
    expect run_tool("trials", rows, varied_picture) == printed(
      [trials_header, "1,121,2,32,,{no_trial_at} 121 ms"],
      stderr: "{missing_warning}: no valid pulses fit the wires from 100 ms\n",
    )
  })
}

test "a gap costs nothing if it's too long, shares no wire or only puts an end in doubt"
    with scenarios {
  rows = "100,2 160,0 162,2 220,0 600,32 610,0 "
    + "1000,2 1060,0 1061,2 1062,0 1400,32 1410,0 "
    + "2000,2 2060,0 2061,32 2071,0"

  with_tool(() => {
    expect run_tool("trials", rows, varied_picture) == printed([
      trials_header,
      "1,100,2,,,no_press,",
      "2,162,2,32,438,ok,",
      "3,1000,2,32,400,ok,",
      "4,2000,2,32,61,ok,",
    ])
  })
}

test "wires that can't be read across a gap don't cost the trial before them" with scenarios {
  rows = "100,2 160,0 600,32 610,0 1000,2 1060,0 1061,10 1080,0 1400,32 1410,0"
  with_tool(() => {
    expect run_tool("trials", rows, varied_picture) == printed([
      trials_header,
      "1,100,2,32,500,ok,",
      "2,1000,2,32,,unreadable,no valid pulses fit the wires from 1061 ms",
    ])
  })
}

test "a dropout counts even if its wires fall one after the other" with scenarios {
  protocol = "picture 3 50-150\nbutton 32 10\nend 128 10\nglitch 2"
  rows = "100,3 160,1 161,0 162,3 220,0 600,32 610,0 900,128 910,0"
  with_tool(() => {
    expect run_tool("trials", rows, protocol) == printed([
      trials_header,
      "1,100,3,,,ambiguous,"
        + "in another explanation it also has button 32 at 600 ms and end 128 at 900 ms",
      "2,162,3,32,,ambiguous,in another explanation no trial begins with picture 3 at 162 ms",
    ])

    expect run_tool("pulses", rows, protocol) == printed([
      "start_ms,end_ms,code,role,trial",
      "100,160,3,picture,1",
      "162,220,3,picture,2",
      "600,610,32,button,2",
      "900,910,128,end,2",
    ])
  })
}

test "a dropout counts even if a press ends during it, or a spike falls in it" with scenarios {
  released = "0,2 60,0 400,32 500,34 560,32 561,0 562,2 620,0 1000,32 1050,0"
  spiked = "10,1 20,0 100,2 160,0 161,8 162,2 220,0 600,32 610,0"
  with_tool(() => {
    expect run_tool("trials", released, "picture 2 50-150\nbutton 32 30-300\nglitch 2") == printed([
      trials_header,
      "1,0,2,32,400,ok,",
      "2,500,2,,,ambiguous,in another explanation it also has button 32 at 501 ms",
      "3,562,2,32,,{no_trial_at} 562 ms",
    ])

    expect run_tool("trials", spiked, "start 1 10\npicture 2 50-150\nbutton 32 10\nglitch 2")
      == printed([
        trials_header,
        "1,10,2,,,ambiguous,in another explanation it also has button 32 at 600 ms",
        "2,162,2,32,,{no_trial_at} 162 ms",
      ])
  })
}

test "a wire that's low for longer than a glitch hasn't dropped out" with scenarios {
  rows = "100,3 160,1 161,0 163,3 220,0 600,32 610,0"
  with_tool(() => {
    expect run_tool("trials", rows, "picture 3 50-150\nbutton 32 10\nglitch 2")
      == printed([trials_header, "1,100,3,,,no_press,", "2,163,3,32,437,ok,"])
  })
}
