test "each part of a name means what it says" {
  expect parse("day-starboard-calm-slack-open") == Day { side: :starboard }
  expect parse("day-port-SW15g-E8-20") == Day {
    side: :port,
    wind: Wind { knots: 15, from: :southwest, is_gusting: true },
    current: Current { tenths: 8, to: :east },
    gap: 20,
  }
}

test "any day reads back as it was written" (day: Day) { expect parse(write(day)) == day }

fn check_reads_back(name: Str) { expect parse(name).map(write) == name }

test "every wind, current and gap in range has its name" {
  for point in ["N", "NE", "E", "SE", "S", "SW", "W", "NW"] {
    for knots in 1..=20 {
      for gusts in ["", "g"] { check_reads_back("day-port-{point}{knots}{gusts}-W15-16") }
    }
  }

  for point in ["E", "W"] {
    for tenths in 1..=15 { check_reads_back("day-starboard-SE1-{point}{tenths}-30") }
  }

  for gap in 16..=30 { check_reads_back("day-port-calm-slack-{gap}") }
}

test "any other spelling is refused, and so is a figure out of range" {
  for rest in [
    "N21-slack-open", "N0-slack-open", "N05-slack-open", "calmg-slack-open", "NNE5-slack-open",
    "calm-E0-open", "calm-E16-open", "calm-N5-open", "calm-slack-15", "calm-slack-31", "calm-slack",
    "N+5-slack-open", "n5-slack-open", "N5gg-slack-open", "N-slack-open", "5-slack-open",
    "calm-E5g-open", "calm-E08-open", "calm-slack-020", "calm-slack-open-", "calm--open",
    "N99999999999999999999-slack-open", "Né5-slack-open",
  ] {
    expect parse("day-port-{rest}") is none
  }

  expect parse(each("", "day", "day-Port-calm-slack-open", "night-port-calm-slack-open")) is none
}
