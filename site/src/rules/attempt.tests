import ./helpers { at }

test "the player's hand can't touch the cook's attempt, which he finishes himself" {
  var attempt = Attempt(:sugar_stick, Spout {}, true)
  for _ in 0..200 { attempt.let_cook_work() }
  for x in -110..110 { attempt.follow(Hand { aim: at(x, 90), is_pouring: true }) }
  attempt.make(:cut_thread)
  attempt.make(:take_tongs(at(0, 0)))
  expect attempt.round.phase is :piping and not attempt.close_tongs()
  for _ in 0..600 { attempt.let_cook_work() }
  var alone = Attempt(:sugar_stick, Spout {}, true)
  for _ in 0..800 { alone.let_cook_work() }
  expect attempt.round.phase == alone.round.phase and attempt.score.stars == 3
}

fn covers_with_whole_pan(attempt: Attempt) -> Bool {
  var pattern = Pattern(attempt.order.strokes())
  pattern.cover(attempt.round.stove.pan.stretches)
  attempt.pattern == pattern
}

test "the pattern keeps up with all that falls, whoever pours and however the pour ends" {
  var cooks = Attempt(:sugar_stick, Spout {}, true)
  for _ in 0..300 { cooks.let_cook_work() }
  expect covers_with_whole_pan(cooks) and cooks.percent_followed() > 0

  // A high thread trails far behind, and covers more as it falls.
  var attempt = Attempt(:sugar_stick, Spout { height: 100.0 }, false)
  for x in -150..0 {
    attempt.follow(Hand { aim: at(2 * x, -x) / 2.0, is_pouring: true })
  }

  before = attempt.percent_followed()
  expect covers_with_whole_pan(attempt) and before > 0
  attempt.make(each(Move.cut_thread, :take_tongs(at(0, 0))))
  expect covers_with_whole_pan(attempt) and attempt.percent_followed() > before
}
