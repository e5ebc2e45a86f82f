import ./helpers { Scrawl, at, pipe, scribble }
import ./pan { Batter, soft_time }

// The first bar has set before the post crosses it, and the second hasn't.
fn two_bars_and_a_post() -> Pan {
  var pan = Pan()
  pipe(edit pan, [(-40, 0), (20, 0), (40, 0)])
  pan.fry(soft_time)
  pipe(edit pan, [(-40, 30), (40, 30)])
  pipe(edit pan, [(0, -20), (0, 50)])
  pan
}

test "lifting takes what has joined, and leaves what it only lay on" {
  pan = two_bars_and_a_post()
  expect Piece(pan, 0).includes == [true, true, false, false]
  expect Piece(pan, 2).includes == [false, false, true, true]
  expect count_pieces(pan) == 2
}

test "the tongs take the nearest batter, or the upper of two strands" {
  pan = two_bars_and_a_post()
  expect stretch_at(pan, at(30, 5)) == 1
  expect stretch_at(pan, at(1, 0)) == 3
  expect stretch_at(pan, at(4, 0)) == 0
}

test "the tongs catch nothing in open oil" {
  expect stretch_at(two_bars_and_a_post(), at(30, -16)) == 1
  expect stretch_at(two_bars_and_a_post(), at(30, -17)) is none
  expect stretch_at(Pan(), at(0, 0)) is none and count_pieces(Pan()) == 0
}

test "the tongs measure to the batter's edge, so thick batter can be the nearer" {
  var pan = Pan()
  pipe(edit pan, [(-40, 0), (40, 0)], batter: Batter { width: 6.0 })
  pipe(edit pan, [(-40, 11), (40, 11)], batter: Batter { width: 2.0 })
  expect [-18, -17, 6, 7, 26, 27].map(y => stretch_at(pan, at(0, y)) else -1)
    == [-1, 0, 0, 1, 1, -1]
}

// The model works from the stretches alone, and spreads until nothing more sticks.
fn sticks_to(stretches: [Stretch], gripped: Int) -> List<Bool> {
  var is_lifted = List.filled_by(stretches.size, index => index == gripped)
  for _ in stretches {
    for b, later in stretches {
      for a, earlier in stretches[..b] {
        is_joined =
          later.segment.crosses(earlier.segment) and later.laid_at < earlier.laid_at + 5000
        if (is_joined or (later.continues and a == b - 1)) and is_lifted[a] != is_lifted[b] {
          is_lifted[a] = true
          is_lifted[b] = true
        }
      }
    }
  }

  is_lifted
}

test "a piece agrees with a plain model" (scrawls: List<Scrawl>, choice: u8) {
  pan = scribble(scrawls)
  if pan.stretches.is_empty() { return }
  gripped = Int(choice) % pan.stretches.size
  expect Piece(pan, gripped).includes == sticks_to(pan.stretches, gripped)
}
