// How `match` joins a log to the trials, and when it refuses to.
import server/scenarios { run_command }
import ../fixtures { rows_of }
import ../main { four_pictures, log_of, match_header, printed, refused, run_tool, with_tool }

test "each row of a log gets its trial, and says whether the answer was right" with scenarios {
  log = "word,picture,answer\n\"red, bold\",1,32\ngreen,2,32\nblue,3,\nred,1,64\ngreen,2,\n"
  rows = "1000,1 1050,0 1400,32 1420,0 3000,2 3050,0 3450,64 3470,0 5000,3 5050,0 7000,1 7050,0 "
    + "9000,2 9050,0 9300,32 9320,0"

  with_tool(() => {
    expect run_tool("match", rows, four_pictures, log) == printed([
      "{match_header},log_word,log_picture,log_answer",
      "1,1,1000,1,32,400,ok,,yes,\"red, bold\",1,32",
      "2,2,3000,2,64,450,ok,,no,green,2,32",
      "3,3,5000,3,,,no_press,,yes,blue,3,",
      "4,4,7000,1,,,no_press,,no,red,1,64",
      "5,5,9000,2,32,300,ok,,no,green,2,",
    ])
  })
}

test "rows that were lost in unreadable wires are missing, and the later ones keep their trials"
    with scenarios {
  log = log_of("122223")
  rows = "1000,1 1050,0 1410,32 1430,0 3000,2 3050,0 3420,32 3440,0 4500,255 8500,0 "
    + "9000,2 9050,0 9450,32 9470,0 11000,3 11050,0 11460,32 11480,0"

  with_tool(() => {
    expect run_tool("match", rows, four_pictures, log) == printed([
      "{match_header},log_picture",
      "1,1,1000,1,32,410,ok,,,1",
      "2,2,3000,2,32,,unreadable,the wires are stuck from 4500 ms,,2",
      "3,,,,,,missing,,,2",
      "4,,,,,,missing,,,2",
      "5,3,9000,2,32,450,ok,,,2",
      "6,4,11000,3,32,460,ok,,,3",
    ])
  })
}

test "if either of two rows could be the lost one, neither gets a reaction time" with scenarios {
  log = "picture,answer\n1,32\n3,32\n2,32\n2,32\n4,32\n1,32\n3,32\n"
  rows = "1000,1 1050,0 1410,32 1430,0 3000,3 3050,0 3420,32 3440,0 7000,2 7050,0 "
    + "7440,32 7460,0 9000,4 9050,0 9450,32 9470,0 11000,1 11050,0 11460,32 11480,0 "
    + "13000,3 13050,0 13470,32 13490,0"

  with_tool(() => {
    expect run_tool("match", rows, four_pictures, log) == printed([
      "{match_header},log_picture,log_answer",
      "1,1,1000,1,32,410,ok,,yes,1,32",
      "2,2,3000,3,32,420,ok,,yes,3,32",
      "3,,,,,,uncertain,it may be trial 3,,2,32",
      "4,,,,,,uncertain,it may be trial 3,,2,32",
      "5,4,9000,4,32,450,ok,,yes,4,32",
      "6,5,11000,1,32,460,ok,,yes,1,32",
      "7,6,13000,3,32,470,ok,,yes,3,32",
      ",3,7000,2,32,,uncertain,it may be row 3,,,",
    ])
  })
}

test "practice trials are extra, and a wrong picture gets no reaction time" with scenarios {
  log = "picture,answer\n1,32\n2,32\n3,32\n1,32\n2,32\n"
  rows = "1000,4 1050,0 1600,32 1620,0 3000,4 3050,0 9000,1 9050,0 9410,32 9430,0 "
    + "11000,2 11050,0 11420,32 11440,0 13000,4 13050,0 13430,32 13450,0 15000,1 15050,0 "
    + "15440,32 15460,0 17000,2 17050,0 17450,32 17470,0"

  with_tool(() => {
    expect run_tool("match", rows, four_pictures, log) == printed([
      "{match_header},log_picture,log_answer",
      "1,3,9000,1,32,410,ok,,yes,1,32",
      "2,4,11000,2,32,420,ok,,yes,2,32",
      "3,5,13000,4,32,,wrong_picture,,,3,32",
      "4,6,15000,1,32,440,ok,,yes,1,32",
      "5,7,17000,2,32,450,ok,,yes,2,32",
      ",1,1000,4,32,,extra,,,,",
      ",2,3000,4,,,extra,,,,",
    ])
  })
}

test "a trial that's ambiguous or has no picture fits any row" with scenarios {
  log = "picture,answer\n4,64\n2,32\n6,32\n4,64\n"
  rows = "100,1 110,0 500,4 530,0 900,64 910,0 1500,128 1510,0 2100,1 2110,0 2500,34 2530,0 "
    + "3500,128 3510,0 4100,1 4110,0 5500,128 5510,0 6100,1 6110,0 6500,4 6530,0 "
    + "6950,64 6960,0 7500,128 7510,0"

  with_tool(() => {
    expect run_tool("match", rows, log: log) == printed([
      "{match_header},log_picture,log_answer",
      "1,1,100,4,64,400,ok,,yes,4,64",
      "2,2,2100,34,,,ambiguous,in another explanation it also has button 32 at 2501 ms,,2,32",
      "3,3,4100,,,,out_of_order,its markers were start end,,6,32",
      "4,4,6100,4,64,450,ok,,yes,4,64",
    ])
  })
}

test "somebody else's log is refused" with scenarios {
  log = log_of("12121")
  rows = "1000,1 1050,0 1410,32 1430,0 3000,3 3050,0 3420,32 3440,0 5000,4 5050,0 "
    + "5430,32 5450,0 7000,3 7050,0 7440,32 7460,0 9000,4 9050,0 9450,32 9470,0"

  with_tool(() => {
    expect run_tool("match", rows, four_pictures, log)
      == refused(1, "log.csv: the log doesn't fit the recording, with 4 differences at best")
  })
}

test "ambiguous trials don't help a log to fit" with scenarios {
  protocol = "picture 1-4 50-100\nbutton 32 20"
  shown = "22341143224442224112131344444231124234344342313231"
  four_wrong = log_of("22441143224412224112132344444231224234344342313231")
  five_wrong = log_of("22441143224412224112132344444231224234344312313231")

  // Every fifth trial's picture is long enough to be two, so ten are ambiguous.
  rows = List.filled_by(shown.size, at => {
    start = 1000 + 1000 * at
    end = start + if at % 5 == 4 { 100 } else { 50 }
    "{start},{Char(shown[at])} {end},0 {start + 400 + at},32 {start + 420 + at},0"
  })

  with_tool(() => {
    expect run_tool("match", rows.join(" "), protocol, five_wrong)
      == refused(1, "log.csv: the log doesn't fit the recording, with 5 differences at best")

    fitted = run_tool("match", rows.join(" "), protocol, four_wrong)
    expect fitted.exit_code == 0 and fitted.stderr == ""
    for (status, count) in [("ok", 36), ("ambiguous", 10), ("wrong_picture", 4)] {
      expect rows_of(fitted.stdout).count(line => line[6] == status) == count
    }
  })
}

test "a bad log is refused, with its line" with scenarios {
  log = "picture\n1\n32\n"
  rows = "1000,1 1050,0 1410,32 1430,0"

  with_tool(() => {
    expect run_tool("match", rows, four_pictures, log)
      == refused(1, "log.csv: line 3: expected a picture's code, but got '32'")
  })
}

test "`match` refuses a log that isn't there, and a recording of too many trials" with scenarios {
  rows = List.filled_by(5001, n => "{100 * n},1 {100 * n + 50},0").join(" ")
  with_tool(() => {
    expect run_command("match x overlap.csv") == refused(2, "\"x\": no such file or folder")
    expect run_tool("match", rows, four_pictures, "picture\n1")
      == refused(1, "-: there are more than 5,000 trials")
  })
}
