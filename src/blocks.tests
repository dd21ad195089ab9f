import ./fixtures
import ./protocol { Protocol }
import ./wires { Time }

// Each picture opens a trial, and each noise is 20 ms of unreadable wires.
fn decoded(pictures: [Time], noises: [Time] = []) -> Decoding {
  changes = pictures.flat_map(time => pulse(time, 1)) + noises.flat_map(time => pulse(time, 128))
  decoder.decode(Protocol.read("picture 1 20\nbutton 2 20"), fixtures.recorded(changes.sorted()))
}

fn pulse(start: Time, state: u8) -> List<(Time, u8)> { [(start, state), (Time(start + 20), 0)] }

fn numbers_in(window: Window) -> List<Int> {
  decoding = decoded([0, 100, 200, 300])
  block = Block.of(decoding, window)
  List.filled_by(block.trials.size, at => block.number_of(at))
}

test "a trial is kept if it starts at the window's start, but not at its end" {
  expect numbers_in(Window {}) == [1, 2, 3, 4]
  expect numbers_in(Window { start: 100, end: 300 }) == [2, 3]
  expect numbers_in(Window { start: 101, end: 301 }) == [3, 4]
  expect numbers_in(Window { end: 1 }) == [1]
}

test "a block may have no trials" {
  expect numbers_in(Window { start: 101, end: 200 }) == []
  expect numbers_in(Window { start: 301 }) == []
  expect Block.of(decoded([])).trials.is_empty()
}

fn noise_before(start: Int, noises: [Time]) -> Int? {
  decoding = decoded([100, 200, 300], noises)
  blind_spot = try Block.of(decoding, Window { start }).blind_spot
  :unreadable_wires(burst) = blind_spot else panic("these pulses hide no others")
  burst.start
}

test "only unreadable wires since the last skipped trial began may hide a block's first trials" {
  expect noise_before(0, [50]) == 50 and noise_before(100, [50]) == 50
  expect noise_before(240, [250]) == 250 and noise_before(300, [250]) == 250
  expect noise_before(300, [50, 150, 350]) is none
  expect noise_before(400, [350]) == 350
}
