fn springs_for(side: Side, from: Point?, to: Stream?) -> Text {
  day = Day {
    side,
    wind: from.map(point => Wind { knots: 10, from: point }),
    current: to.map(stream => Current { tenths: 5, to: stream }),
  }

  lines = day.required()
  expect lines is [:bow, .., :stern]
  lines[1..lines.size - 1].map(line => line.label).join(", ")
}

test springs_for {
  :port, none, none            => ""
  :port, :south, none          => ""
  :port, :north, none          => "Bow spring"
  :port, :northwest, none      => "Bow spring"
  :port, :northeast, none      => "Bow spring, Stern spring"
  :starboard, :southwest, none => "Stern spring"
  :starboard, :east, none      => "Bow spring"
  :starboard, none, :east      => "Stern spring"
  :starboard, none, :west      => "Bow spring"
  :port, :east, :east          => "Bow spring, Stern spring"
}

test "a surprise differs even from the day that its seed picks" (day: Day, seed: Int) {
  first = day.surprise(seed)
  second = first.surprise(seed)
  expect first != day and second != first and not second.has_current_astern()
}

test "surprises reach each setting within their limits, and no other" {
  days = List.filled_by(500, seed => Day {}.surprise(seed))
  expect Set.of(days.map(it => it.wind?.knots else 0)) == Set.of(List.filled_by(16, i => i))
  expect Set.of(days.map(it => it.current?.tenths else 0)) == Set.of(List.filled_by(11, i => i))
  expect Set.of(days.map(it => it.gap)).size == 16
  expect Set.of(days.filter_map(it => it.wind.map(wind => (wind.from, wind.is_gusting)))).size == 16
  expect Set.of(days.filter_map(it => it.current.map(current => (it.side, current.to))))
    == Set.of([(Side.port, Stream.west), (Side.starboard, Stream.east)])
}
