import test_tabs
import ../helpers { advice_on, open_run, text_of }

fn lead_of(meters: F64) -> Lead { Lead { cleat: Vector {}, bollard: Vector(0.0, -meters) } }

// The line's state after so many ticks at one distance from its bollard, and what went wrong.
fn tend(take state: State, meters: F64, ticks: Int) -> (State, List<Mishap>) {
  var mishaps = List<Mishap>()
  for _ in 0..ticks {
    (next, mishap) = state.after_tick(lead_of(meters))
    state = next
    if mishap is some(found) { mishaps.push(found) }
  }

  (state, mishaps)
}

const thrown = State.aboard.after_work(:pass)

test "a line that's thrown from within range is in hand a second later" {
  expect tend(thrown, 7.0, 39).0 is :flying(_)
  expect tend(thrown, 7.0, 40) == (:in_hand(7.6), [])
}

test "a line that's thrown from too far falls short, and takes four seconds to coil" {
  expect tend(thrown, 7.01, 199) == (:coiling(1), [:fell_short])
  expect tend(thrown, 7.01, 200) == (:aboard, [:fell_short])
}

test "only a line that's ashore can be made fast" {
  state = each(State.aboard, thrown, State.coiling(9))
  expect state.after_work(:make_fast) == state
  expect state.tension(lead_of(20.0)) == 0.0
}

test "the crew take in slack, and let the line run under load" {
  meters = each(3.0, 12.0)
  (state, _) = tend(:in_hand(5.0), meters, 200)
  expect state.tension(lead_of(meters)).is_near(150.0, 0.01)

  // So making it fast brings no jolt.
  expect state.after_work(:make_fast).tension(lead_of(meters)).is_near(150.0, 0.01)
}

test "a line that's fast keeps its length, until a snatch parts it" {
  expect tend(:fast(5.0), each(1.0, 5.8), 100) == (:fast(5.0), [])
  expect tend(:fast(5.0), 5.9, 1).1 == [:parted]
}

test "a line can be eased back into hand, or let go" {
  expect State.fast(5.0).after_work(:ease) == :in_hand(5.0)
  expect State.fast(5.0).after_work(:let_go).rope(lead_of(9.0)) is none
}

test "a line that's let go stops pulling, and takes four seconds to coil" {
  held = each(State.in_hand(5.0), State.fast(5.0))
  loose = held.after_work(:let_go)
  expect held.tension(lead_of(5.1)) > 0.0 and loose.tension(lead_of(5.1)) == 0.0
  expect tend(loose, 5.1, 159) == (:coiling(1), [])
  expect tend(loose, 5.1, 160) == (:aboard, [])
}

test "a line is secured when it's fast with up to a meter of slack" {
  lead = lead_of(5.0)
  expect State.fast(each(4.9, 6.0)).is_secured(lead) and not State.fast(6.001).is_secured(lead)
  expect not State.in_hand(5.0).is_secured(lead)
  expect State.in_hand(6.001).is_too_slack(lead) and not State.in_hand(6.0).is_too_slack(lead)
}

test "a cleat moves with her swing as well as with her way" {
  boat = Boat { velocity: Vector(1.0, 0.0), spin: 0.125 }
  expect Lead(boat, Vector(4.0, 2.0), Vector {}).cleat_velocity == Vector(0.75, 0.5)
}

// The rest are whole runs, as the debrief shows them.

const slack_landing = "blown_on.0p0e0l120k420d900c160d280r0D41s0E1279"

// The headline, its stars, and the last moment.
fn verdict_on(run: Str) -> Text {
  text_of(open_run(run), "h2, .score .won, .freezes li:last-child button")
}

test "lines that hang in the water don't moor her" with test_tabs {
  expect verdict_on(slack_landing) == " | Not moored yet | 1:20 Stopped here"
  expect advice_on("Stopped here", slack_landing)
    == "Still to do: shorten 2 lines, lie still for five seconds."
}

test "lines that are eased, hauled in and made fast again do moor her" with test_tabs {
  expect verdict_on("{slack_landing}t0F200s0E400") == "★★★ | Sweetly done | 1:30 All fast"
}

test "lines with 0.6 m and 0.8 m of slack moor her" with test_tabs {
  expect verdict_on("blown_on.0p0e0l120k420d900c160d1080r0D41s0E400")
    == "★★★ | Sweetly done | 1:15 All fast"
}
