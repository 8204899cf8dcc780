import ./exercise { Exercise }
import ./recording { Recording }
import ./world { Order }

type Wait = Int where 0 <= it <= 45

test "every instant is just as it was when it was sailed" (
  exercise: Exercise,
  steps: List<(Order, Wait)>,
) {
  var attempt = Recording(exercise), seen = List<World>()
  for (order, ticks) in steps {
    attempt.give(order)
    for _ in 0..ticks {
      seen.push(attempt.world)
      attempt.tick()
    }
  }

  timeline = Timeline(attempt)
  expect timeline.at(timeline.end) == attempt.world
  for sailed in seen { expect timeline.at(sailed.tick) == sailed }
}
