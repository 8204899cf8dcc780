import ../samples { tape_of }
import ./day { Day, Wind }

test "a tape reads back as it was written" (
  exercise: Exercise,
  steps: List<(u8, Order)>,
  last_wait: u8,
) {
  tape = Tape { exercise, entries: steps.map(((wait, order)) => Entry { wait, order }), last_wait }
  fits = steps.sum(step => Int(step.0)) + last_wait <= time_limit
  expect parse(write(tape)) == if fits { some(tape) } else { none }
}

test "the letters keep their meanings" {
  tape = tape_of("blown_on.0e520k0p1G80")
  expect tape.entries.map(entry => entry.order)
    == [:throttle(1), :wheel(0), :fenders(:port), :line(:stern, :let_go)]
}

test "so does every other letter that a link can hold" {
  var expected = List<Order>()
  for notch in -3..=3 { expected.push(:throttle(notch)) }
  for notch in -3..=3 { expected.push(:wheel(notch)) }
  expected += [:fenders(none), :fenders(:port), :fenders(:starboard)]
  for line in [Line.bow, :bow_spring, :stern_spring, :stern] {
    for work in [Work.pass, :make_fast, :ease, :let_go] { expected.push(:line(line, work)) }
  }

  text = "homecoming.0a0b0c0d0e0f0g0h0i0j0k0l0m0n0o0p0q0r0s0t0u0v0w0x0y0z0A0B0C0D0E0F0G0"
  tape = tape_of(text)
  expect tape.entries.map(entry => entry.order) == expected and write(tape) == text
}

test "damaged text is refused" {
  expect parse(each("", "blown_on", "nowhere.5")) is none
  expect parse("blown_on." + each("", "e5", "5e", "5Z5", "-5", "5é5")) is none
}

test "a tape can last ten minutes, and no longer" {
  expect parse("blown_on.4000e20000") is not none
  expect parse(each("blown_on.4000e20001", "blown_on.99999999999999999999999")) is none
}

test "a day's gusts read back as they were written" (day: Day, slow: u16, quick: u16) {
  gusting = Day { ..day, wind: Wind { knots: 16, from: :northwest, is_gusting: true } }
  tape = Tape { exercise: :day(gusting, (u32(slow) << 16) | quick), last_wait: 7 }
  expect parse(write(tape)) == tape
}

fn gusts_in(text: Str) -> Gusts? { parse(text)?.exercise.setup().weather.gusts }

test gusts_in {
  "day-port-N5g-slack-open.40"             => 0
  "day-port-N5g-slack-open.g1.40"          => 1
  "day-port-N5g-slack-open.g52817.0g80"    => 52817
  "day-port-N5g-slack-open.g4294967295.40" => 4294967295
  "day-port-N5g-slack-open.g4294967296.40" => none
  // Only a gusting day has gusts of its own.
  "day-port-N5-slack-open.g7.40"           => none
  "day-port-calm-slack-open.g7.40"         => none
  "homecoming.g7.40"                       => none
}

test "gusts have one spelling, and a link that's cut off in them is refused" {
  rest = each("g0.40", "g07.40", "g+7.40", "g-7.40", "g.40", "7.40", "g7.g7.40", ".40", "g7", "g7.")
  expect parse("day-port-N5g-slack-open.{rest}") is none
}
