// What an attempt is sailed in: one of the lessons, or a day that somebody has set and the gusts
// that this attempt meets on it.
import ./berth { Berth }
import ./compass
import ./day { Day, Gap }
import ./harbor { Neighbor }
import ./lessons { Lesson, Setup }
import ./units { knot }
import ./weather { Gusts, Weather, usual_gusts }

pub type LessonOrDay = lesson(Lesson) | day(Day, Gusts)

// Only a gusting day can have gusts of its own.
pub type Exercise = LessonOrDay
  where not (it is :day(day, gusts) and gusts != usual_gusts and not day.is_gusting())

const half_a_boat = 5.0

// The day as its briefing shows it, before an attempt has picked any gusts.
pub fn Exercise.forecast(day: Day) -> Exercise { :day(day, usual_gusts) }

pub fn Exercise.setup(self) -> Setup {
  match self {
    :lesson(lesson) => lesson.setup()
    :day(day, gusts) => lay_out(day, gusts: gusts)
  }
}

pub fn Exercise.with_gusts(self, gusts: Gusts) -> Exercise {
  // A gusting day gets these gusts and is still the same day. Anything else is left as it is.
  claim result == match self {
    :day(day, _) if day.wind?.is_gusting == true => LessonOrDay.day(day, gusts)
    else => self
  }

  if self is :day(day, _) and day.is_gusting() { :day(day, gusts) } else { self }
}

pub proof fn gusts_change_nothing_else(exercise: Exercise, gusts: Gusts) {
  spec (before, after) = (exercise.setup(), exercise.with_gusts(gusts).setup())
  claim identical(after, Setup {
    ..before,
    weather: Weather { ..before.weather, gusts: after.weather.gusts },
  })

  claim after.weather.gusts
    == if exercise is :day(day, _) and day.wind?.is_gusting == true { gusts } else { usual_gusts }
}

// With the claim on `strength`, this keeps every gust and lull within a quarter of the average.
pub proof fn gustiness_is_at_most_a_quarter(exercise: Exercise) {
  claim 0.0 <= exercise.setup().weather.gustiness <= 0.25
}

fn lay_out(day: Day, gusts: Gusts = usual_gusts) -> Setup {
  claim result.berth.side == day.side and result.berth.required == day.required()

  plain = if day.side == :port { Lesson.first_landing } else { Lesson.wrong_side }
  Setup {
    berth: Berth { side: day.side, required: day.required() },
    start: plain.setup().start,
    weather: Weather { ..weather_of(day), gusts },
    neighbors: if day.gap is some(gap) { either_side_of(gap) } else { [] },
  }
}

fn weather_of(day: Day) -> Weather {
  var weather = Weather {}
  if day.wind is some(wind) {
    weather.wind = compass.toward(F64((wind.from.bearing + 180) % 360)) * F64(wind.knots) * knot
    if wind.is_gusting {
      weather.gustiness = Lesson.homecoming.setup().weather.gustiness
    }
  }

  if day.current is some(current) {
    knots = F64(current.tenths) / 10.0
    weather.current = compass.toward(F64(current.to.point.bearing)) * knots * knot
  }

  weather
}

fn either_side_of(gap: Gap) -> List<Neighbor> {
  x = F64(gap) / 2.0 + half_a_boat
  [Neighbor("Kittiwake", -x, -1.0), Neighbor("Puffin", x, -1.0)]
}
