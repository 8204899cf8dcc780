// What an attempt is sailed in: one of the lessons, or a day that somebody has set and the gusts
// that this attempt meets on it.
import ./day { Day }
import ./day_setup
import ./lessons { Lesson }
import ./setup { Setup }
import ./weather { Gusts, Weather, usual_gusts }

pub type LessonOrDay = lesson(Lesson) | day(Day, Gusts)

// Only a gusting day can have gusts of its own.
pub type Exercise = LessonOrDay
  where not (it is :day(day, gusts) and gusts != usual_gusts and not day.is_gusting())

// The day as its briefing shows it, before an attempt has picked any gusts.
pub fn Exercise.forecast(day: Day) -> Exercise { :day(day, usual_gusts) }

pub fn Exercise.setup(self) -> Setup {
  match self {
    :lesson(lesson) => lesson.setup()
    :day(day, gusts) => day_setup.lay_out(day, gusts)
  }
}

pub fn Exercise.with_gusts(self, gusts: Gusts) -> Exercise {
  // A gusting day gets these gusts and is still the same day. Anything else is left as it is.
  claim result == match self {
    :day(day, _) if day.wind?.is_gusting == true => LessonOrDay.day(day, gusts)
    else => self
  }

  if self is :day(day, _) and day.is_gusting() { :day(day, gusts) } else { self }
}

pub proof fn gusts_change_nothing_else(exercise: Exercise, gusts: Gusts) {
  spec (before, after) = (exercise.setup(), exercise.with_gusts(gusts).setup())
  claim identical(after, Setup {
    ..before,
    weather: Weather { ..before.weather, gusts: after.weather.gusts },
  })

  claim after.weather.gusts
    == if exercise is :day(day, _) and day.wind?.is_gusting == true { gusts } else { usual_gusts }
}

// With the claim on `strength`, this keeps every gust and lull within a quarter of the average.
pub proof fn gustiness_is_at_most_a_quarter(exercise: Exercise) {
  claim 0.0 <= exercise.setup().weather.gustiness <= 0.25
}
