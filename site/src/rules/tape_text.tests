test "a tape reads back as it was written" (
  exercise: Exercise,
  steps: List<(u8, Order)>,
  last_wait: u8,
) {
  tape = Tape { exercise, entries: steps.map(((wait, order)) => Entry { wait, order }), last_wait }
  fits = steps.sum(step => Int(step.0)) + last_wait <= time_limit
  expect parse(write(tape)) == if fits { some(tape) } else { none }
}

test "the letters keep their meanings" {
  tape = parse("blown_on.0e520k0p1G80") else panic("it was refused")
  expect tape.entries.map(entry => entry.order)
    == [:throttle(1), :wheel(0), :fenders(:port), :line(:stern, :let_go)]
}

test "so does every other letter that a link can hold" {
  var expected = List<Order>()
  for notch in -3..=3 { expected.push(:throttle(notch)) }
  for notch in -3..=3 { expected.push(:wheel(notch)) }
  expected += [:fenders(none), :fenders(:port), :fenders(:starboard)]
  for line in [Line.bow, :bow_spring, :stern_spring, :stern] {
    for work in [Work.pass, :make_fast, :ease, :let_go] { expected.push(:line(line, work)) }
  }

  text = "homecoming.0a0b0c0d0e0f0g0h0i0j0k0l0m0n0o0p0q0r0s0t0u0v0w0x0y0z0A0B0C0D0E0F0G0"
  tape = parse(text) else panic("it was refused")
  expect tape.entries.map(entry => entry.order) == expected and write(tape) == text
}

test "damaged text is refused" {
  expect parse(each("", "blown_on", "nowhere.5")) is none
  expect parse("blown_on." + each("", "e5", "5e", "5Z5", "-5", "5é5")) is none
}

test "a tape can last ten minutes, and no longer" {
  expect parse("blown_on.4000e20000") is not none
  expect parse(each("blown_on.4000e20001", "blown_on.99999999999999999999999")) is none
}
