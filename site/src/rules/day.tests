fn springs_for(side: Side, from: Point?, to: Stream?) -> Text {
  day = Day {
    side,
    wind: from.map(point => Wind { knots: 10, from: point }),
    current: to.map(stream => Current { tenths: 5, to: stream }),
  }

  lines = day.required()
  expect lines is [:bow, .., :stern]
  lines[1..lines.size - 1].map(line => line.label).join(", ")
}

test springs_for {
  :port, none, none            => ""
  :port, :south, none          => ""
  :port, :north, none          => "Bow spring"
  :port, :northwest, none      => "Bow spring"
  :port, :northeast, none      => "Bow spring, Stern spring"
  :starboard, :southwest, none => "Stern spring"
  :starboard, :east, none      => "Bow spring"
  :starboard, none, :east      => "Stern spring"
  :starboard, none, :west      => "Bow spring"
  :port, :east, :east          => "Bow spring, Stern spring"
}
