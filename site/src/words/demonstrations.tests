import ../rules/debrief { Debrief }
import ../rules/timeline { Timeline }
import ../rules/vector { Vector }

test "the skipper completes every lesson, with nothing harder than a kiss on the fenders" {
  lesson = each(Lesson.all)
  end = tape(lesson).replay().world
  expect end.outcome() == :complete and end.mishaps.is_empty()
  expect end.contacts.all.all(contact => contact.severity() == :kiss)
  expect commentary(lesson, end.tick) == scripts[Int(lesson)].last()?.words
}

test "each of the skipper's runs ends on time, with three stars" {
  reports = Lesson.all.map(lesson => Debrief(tape(lesson)))
  expect reports.map(report => report.timeline.end) == [1900, 2377, 3140, 2740, 2842, 3080]
  expect reports.all(report => report.stars() == 3)
}

// People have learned these lessons and shared links to them, so not one bit of them may move.
test "each of the skipper's runs ends just where it always has" {
  expect Lesson.all.map(lesson => tape(lesson).replay().world.boat.position) == [
    Vector(0.06388305580683343, 2.1652938768381538),
    Vector(0.02437422351310991, 2.1627843445465595),
    Vector(-0.28967455244111306, 2.0996805967250434),
    Vector(-0.1061115430966636, 2.173514899273265),
    Vector(-0.9339885629277236, 2.415424871432881),
    Vector(1.2428055709380863, 2.15079599990152),
  ]
}

test "the skipper never talks of going astern to stop her while she's moving backward" {
  lesson = each(Lesson.all)
  for then in Timeline(tape(lesson).replay()).samples() {
    said = commentary(lesson, then.tick).lower_ascii()
    is_braking = said.contains("astern") and said.contains("stop")
    expect not is_braking or then.boat.speed_ahead() >= 0.0
  }
}

test "in the offshore wind, the same run fails without its spring" {
  var run = tape(:blown_off)
  for edit entry in run.entries {
    if entry.order is :line(:bow_spring, _) { entry.order = :fenders(:port) }
  }

  expect run.replay().world.outcome() != :complete
}

expect commentary(:first_landing, 779).starts_with("Fenders to port")
expect commentary(:first_landing, 780).starts_with("Neutral.")
