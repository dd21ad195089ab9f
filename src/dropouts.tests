import ./bursts { bursts_of }
import ./fixtures { recorded }
import ./wires { Time }

// Returns the wires that each burst's states allow, once dropouts of up to 2 ms may be filled in.
fn allowed_across_dropouts(changes: [(Time, u8)]) -> List<List<u8>> {
  protocol = Protocol.read("picture 3 5\nbutton 4 5\nglitch 2")
  across_dropouts(protocol, bursts_of(protocol, recorded(changes)))
    .map(burst => { burst.evidence.map(state => state.allowed) })
}

test "each wire may drop out by itself, whatever the others do" {
  expect allowed_across_dropouts([(0, 3), (5, 1), (6, 0), (7, 3), (12, 0)]) == [[3, 3, 3, 3]]
  expect allowed_across_dropouts([(0, 3), (5, 1), (6, 0), (8, 3), (13, 0)]) == [[3, 1, 1, 3]]
  expect allowed_across_dropouts([(0, 3), (5, 0), (6, 8), (7, 3), (12, 0)]) == [[3, 3, 11, 3]]
  expect allowed_across_dropouts([(0, 3), (5, 0), (6, 4), (11, 0)]) == [[3], [4]]
}
