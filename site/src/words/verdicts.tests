import ../rules/boat { Side }
import ../rules/debrief { Debrief }
import ../rules/helm { Notch }
import ../rules/lessons { Lesson }
import ../rules/units { knot, tick_seconds, ticks_per_second }
import ../rules/vector { Vector }
import ./demonstrations

fn excuse(side: Side?, spot: Vector) -> Text {
  scrape = Contact { tick: 0, obstacle: "the quay", part: :bow, surface: :hull, spot, speed: 0.1 }
  advice(:contact(scrape), World(:first_landing).after_order(:fenders(side)))
}

test "the advice on a scrape says why the fenders didn't help" {
  port_bow = Vector(3.8, -1.0)
  expect excuse(none, port_bow).contains("stowed")
  expect excuse(:starboard, port_bow).contains("other side")
  expect excuse(:port, port_bow).contains("don't cover her ends")
  expect excuse(:port, Vector(0.5, -1.7)).contains("couldn't keep that off")
}

test "an attempt that's given up lists what was left" {
  expect advice(:ending(none), World(:ferry_glide))
    == "Still to do: get her into the box starboard side to, make 3 lines fast, lie still for five seconds."
}

// Sails as the skipper does for so many seconds, and then leaves the throttle at `notch`.
fn check_advice_on_misses(lesson: Lesson, seconds: Size, notch: Notch) {
  var run = demonstrations.tape(lesson).up_to(seconds * ticks_per_second).replay()
  run.give(:throttle(notch))
  for _ in 0..30 * ticks_per_second { run.tick() }

  report = Debrief(run.tape)
  for freeze in report.freezes.filter(it => it.event is :miss(_)) {
    frozen = report.timeline.at(freeze.tick)
    said = advice(freeze.event, frozen)
    shown = names.knots(frozen.boat.speed())

    // This is measured from where she was a tick before.
    knots =
      -frozen.boat.aboard(report.timeline.at(freeze.tick - 1).boat.position).x / tick_seconds / knot
    expect said.contains("Go astern") == (knots > 0.8)
    expect said.contains("Come out of astern") == (knots < -0.8 and frozen.helm.throttle < 0)
    expect said.contains("making {shown}") or said.starts_with("This was her closest")
  }
}

test "after any mistimed throttle, the advice on a miss follows the way that she was going" (
  lesson: Lesson,
  delay: u8,
  notch: Notch,
) {
  check_advice_on_misses(lesson, 20 + delay % 20, notch)
}

test "backing down the stream isn't running on past" {
  check_advice_on_misses(:ferry_glide, 35, -1)
}
