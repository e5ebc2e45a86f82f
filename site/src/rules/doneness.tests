import ./helpers { pipe }
import ./pan { Pan }

// A piece whose last batter landed this long after its first.
fn piped_over(milliseconds: Size) -> List<Stretch> {
  var pan = Pan()
  pipe(edit pan, [(-10, 0), (10, 0)])
  pan.fry(milliseconds)
  pipe(edit pan, [(0, -10), (0, 10)])
  pan.stretches
}

test "a piece is ready from when its last batter sets until its first burns" {
  expect [7499, 7500, 19_999, 20_000].map(now => doneness_of(piped_over(2500), now))[..]
    == [:raw, :ready, :ready, :burnt]
}

expect doneness_of(piped_over(19_000), 20_000) == :burnt
