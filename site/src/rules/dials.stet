// How the briefing's controls stand. Unlike a day, they keep a direction and gusts through a calm
// or slack water, so that they can be set in any order.
import ./boat { Side }
import ./compass { Point }
import ./day { Current, Day, Gap, Knots, Stream, Tenths, Wind }

pub data Dials {
  side: Side,
  knots: Knots?,
  from: Point,
  is_gusting: Bool,
  tenths: Tenths?,
  to: Stream,
  gap: Gap?,
}

pub fn Dials.new(day: Day) -> Dials {
  claim result.day() == day

  Dials {
    side: day.side,
    knots: day.wind?.knots,
    from: day.wind?.from else :north,
    is_gusting: day.wind?.is_gusting else false,
    tenths: day.current?.tenths,
    to: day.current?.to else :east,
    gap: day.gap,
  }
}

pub fn Dials.day(self) -> Day {
  Day {
    side: @side,
    wind: if @knots is some(knots) {
      Wind { knots, from: @from, is_gusting: @is_gusting }
    } else {
      none
    },
    current: if @tenths is some(tenths) { Current { tenths, to: @to } } else { none },
    gap: @gap,
  }
}

// Otherwise one day could be listed twice, with its stars split between the two.
pub proof fn calm_and_slack_have_no_direction(dials: Dials, from: Point, gusts: Bool, to: Stream) {
  claim if dials.knots is none {
    Dials { ..dials, from, is_gusting: gusts }.day() == dials.day()
  }

  claim if dials.tenths is none { Dials { ..dials, to }.day() == dials.day() }
}
