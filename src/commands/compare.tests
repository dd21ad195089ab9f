// What `old` lists, and how `compare` explains where the new decoder differs.
import random
import server/scenarios { run_command }
import ../fixtures { rows_of }
import ../main { crowded, made_up_rows, overlap, printed, run_tool, with_tool }

test "the old decoder reads every change as an event" with scenarios {
  with_tool(() => {
    expected = printed(["time_ms,code", "100,1", "500,2", "525,34", "530,32", "900,128"])
    expect run_command("old overlap.csv") == expected
    expect run_tool("old", overlap) == expected
  })
}

test "the old decoder reads no event from a sample that repeats the state" with scenarios {
  with_tool(() => {
    expect run_tool("old", "0,0 1,2 2,2 3,34 4,34 5,32 6,0 7,0 8,32 9,0")
      == printed(["time_ms,code", "1,2", "3,34", "5,32", "8,32"])
  })
}

const compare_header = "time_ms,code,only_in,trial,explanation"

test "each disagreement with the old decoder is explained" with scenarios {
  with_tool(() => {
    expect run_command("compare overlap.csv") == printed([
      compare_header,
      "525,34,old,1,it's the overlap of picture 2 at 500 ms and button 32 at 525 ms",
      "525,32,new,1,it began under picture 2 at 500 ms",
      "530,32,old,1,it's the rest of button 32 at 525 ms",
    ])

    expect run_tool("compare", "0,8 1,0 10,32 30,0") == printed([
      compare_header,
      "0,8,old,,it's in a glitch: the state is brief enough to be noise",
      "20,32,new,,its wires were high already",
    ])
  })
}

test "a spike within a trial is put in that trial, after its overlap" with scenarios {
  rows = "100,1 110,0 500,4 525,68 530,64 535,0 700,8 701,0 900,128 910,0"
  with_tool(() => {
    expect run_tool("compare", rows) == printed([
      compare_header,
      "525,68,old,1,it's the overlap of picture 4 at 500 ms and button 64 at 525 ms",
      "525,64,new,1,it began under picture 4 at 500 ms",
      "530,64,old,1,it's the rest of button 64 at 525 ms",
      "700,8,old,1,it's in a glitch: the state is brief enough to be noise",
    ])
  })
}

test "an end that begins with the next start stays in its own trial" with scenarios {
  rows = "0,1 10,0 100,2 130,0 200,129 210,0 300,4 330,0 400,128 410,0"
  with_tool(() => {
    expect run_tool("pulses", rows).stdout.lines()[3..5]
      == ["200,210,128,end,1", "200,210,1,start,2"]

    // An old event is in the trial that has begun by then.
    expect run_tool("compare", rows).stdout.lines()[1..] == [
      "200,129,old,2,it's the overlap of end 128 at 200 ms and start 1 at 200 ms",
      "200,128,new,1,it began under start 1 at 200 ms",
      "200,1,new,2,it began under end 128 at 200 ms",
    ]
  })
}

test "whatever is recorded, `compare` and `pulses` put a pulse in the same trial" with scenarios {
  with_tool(() => {
    var rng = random.new(2), compared = 0
    for _ in 0..200 {
      rows = made_up_rows(edit rng)
      recovered = rows_of(run_tool("pulses", rows, crowded).stdout)
      for row in rows_of(run_tool("compare", rows, crowded).stdout) {
        if row[2] == "old" { continue }
        pulse = recovered.first_where(pulse => pulse[0] == row[0] and pulse[2] == row[1])
          else panic("expected a recovered pulse")
        expect row[3] == pulse[4]
        compared += 1
      }
    }

    expect compared > 100
  })
}
