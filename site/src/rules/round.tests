import ./helpers { at }
import ./spout { Spout }

// Pours a fast, straight line from left to right.
fn pour_row(edit round: Round, y: Int) {
  for x in -110..110 { round.follow(Hand { aim: at(x, y), is_pouring: true }) }
  round.cut_thread()
}

fn two_rows() -> Round {
  var round = Round(Stove { spout: Spout { height: 10.0 }, batter_left: 20_000 })
  for y in [-40, 40] { pour_row(edit round, y) }
  round
}

test "a held press pours nothing while the tongs are out, and pours again once they're down" {
  var round = two_rows()
  laid = round.stove.pan.stretches.size
  round.take_tongs(at(0, 0))
  pour_row(edit round, 0)
  expect round.stove.pan.stretches.size == laid and not round.close_tongs()
  round.keep_piping()
  pour_row(edit round, 0)
  expect round.stove.pan.stretches.size > laid
}

test "the tongs lift the row that they're over, just once" {
  var round = two_rows()
  round.take_tongs(at(0, -40))
  round.move_tongs(at(0, 40))
  expect round.close_tongs()
  round.move_tongs(at(0, -40))
  expect not round.close_tongs()
  expect round.phase is :lifted(sweet) and sweet.stretches.all(it => it.segment.to.y > 0)
}
