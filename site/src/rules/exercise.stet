// What an attempt is sailed in: one of the lessons, or a day that somebody has set.
import ./berth { Berth }
import ./day { Day, Gap, Point }
import ./harbor { Neighbor }
import ./lessons { Lesson, Setup }
import ./units { knot }
import ./weather { Weather }

pub type Exercise = lesson(Lesson) | day(Day)

const half_a_boat = 5.0

pub fn Exercise.setup(self) -> Setup {
  match self {
    :lesson(lesson) => lesson.setup()
    :day(day) => lay_out(day)
  }
}

fn lay_out(day: Day) -> Setup {
  claim result.berth.side == day.side and result.berth.required == day.required()

  plain = if day.side == :port { Lesson.first_landing } else { Lesson.wrong_side }
  Setup {
    berth: Berth { side: day.side, required: day.required() },
    start: plain.setup().start,
    weather: weather_of(day),
    neighbors: if day.gap is some(gap) { either_side_of(gap) } else { [] },
  }
}

fn weather_of(day: Day) -> Weather {
  var weather = Weather {}
  if day.wind is some(wind) {
    weather.wind = lessons.toward(F64((wind.from.bearing + 180) % 360)) * F64(wind.knots) * knot
    if wind.is_gusting {
      weather.gustiness = Lesson.homecoming.setup().weather.gustiness
    }
  }

  if day.current is some(current) {
    knots = F64(current.tenths) / 10.0
    weather.current = lessons.toward(F64(current.to.point.bearing)) * knots * knot
  }

  weather
}

fn either_side_of(gap: Gap) -> List<Neighbor> {
  x = F64(gap) / 2.0 + half_a_boat
  [Neighbor("Kittiwake", -x, -1.0), Neighbor("Puffin", x, -1.0)]
}
