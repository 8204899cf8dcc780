import ../samples { sail_for, tape_of }
import ../words/demonstrations
import ./timeline { Timeline }
import ./world { Outcome }

test "the tape has each order, and the time before it" {
  var recording = Recording(:lesson(:first_landing))
  sail_for(edit recording, 3)
  recording.give(:throttle(1))
  recording.give(:wheel(-2))
  sail_for(edit recording, 5)
  expect recording.tape.entries
    == [Entry { wait: 3, order: :throttle(1) }, Entry { wait: 0, order: :wheel(-2) }]
  expect recording.tape.last_wait == 5 and recording.world.tick == 8
}

test "a replay of any handling has the same contacts" (steps: List<(Order, u8)>) {
  // She's driven into the quay first, so that there are always contacts to compare.
  var recording = Recording(:lesson(:first_landing))
  recording.give(:throttle(3))
  sail_for(edit recording, 700)
  for (order, ticks) in steps {
    recording.give(order)
    sail_for(edit recording, ticks)
  }

  expect not recording.world.contacts.all.is_empty()
  expect recording.tape.replay().world.contacts.all == recording.world.contacts.all
}

test "nothing is recorded after the end" {
  var recording = Recording(:lesson(:ferry_glide))
  recording.give(:throttle(3))
  sail_for(edit recording, 2000)
  ended = copy recording
  recording.give(:throttle(0))
  recording.tick()
  expect ended.is_over() and recording == ended
}

test "a tape that's cut short is the tape as it was then" (
  before: List<(Order, u8)>,
  after: List<(Order, u8)>,
) {
  var recording = Recording(:lesson(:first_landing))
  for (order, ticks) in before {
    sail_for(edit recording, ticks % 8)
    recording.give(order)
  }

  earlier = copy recording
  for (order, ticks) in after {
    sail_for(edit recording, 1 + ticks % 8)
    recording.give(order)
  }

  expect recording.tape.up_to(earlier.world.tick) == earlier.tape
}

fn ended_by(outcome: Outcome) -> Recording {
  if outcome == :complete { return demonstrations.tape(:first_landing).replay() }
  var recording =
    Recording(:lesson(if outcome == :left_harbor { :ferry_glide } else { :first_landing }))
  sail_for(edit recording, time_limit)
  recording
}

test "a replay stops at each kind of ending, whatever is added to the tape" {
  outcome = each(Outcome.all)
  ended = ended_by(outcome)
  expect ended.world.outcome() == outcome

  // The first of these puts an order in the very tick of the ending.
  for extra in [0, 1, 600] {
    var longer = Tape { ..ended.tape, last_wait: ended.tape.last_wait + extra }
    expect longer.replay() == ended
    longer.entries.push(Entry { wait: longer.last_wait, order: :throttle(3) })
    longer.last_wait = 400
    expect longer.replay() == ended
  }
}

test "a line that's let go from the hand pulls nothing more, and can't be passed until it's coiled" {
  tape = tape_of("first_landing.0p0e780d380c280d0r80u80r120")
  run = Timeline(tape.replay())
  let_go = 38 * ticks_per_second
  expect run.at(let_go - 1).state(:bow) is :in_hand(_)
  expect run.at(let_go - 1).forces().any(force => force.source == :line(:bow))
  for then in run.between(let_go, 43 * ticks_per_second) {
    expect not then.forces().any(force => force.source == :line(:bow))
    expect if then.tick < 42 * ticks_per_second {
      then.state(:bow) is :coiling(_)
    } else {
      then.state(:bow) == :aboard
    }
  }
}
