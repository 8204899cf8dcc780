// The most stars that each lesson has earned, and the recent days, which are kept in the browser.
import json { Json }
import storage
import ../rules/debrief { Stars }
import ../rules/exercise { Exercise }
import ../rules/lessons { Lesson }
import ../rules/recent_days { RecentDays }

data Logbook { best: Map<Text, Stars> = Map() }
Logbook is Json

live saved = storage.slot("logbook", Logbook {})
live saved_days = storage.slot("recent_days", RecentDays())

pub live recent_days = @saved_days.value.all

pub fn best(lesson: Lesson) -> Stars { @saved.value.best.get(lesson.name) else 0 }

pub fn enter(exercise: Exercise, stars: Stars) {
  match exercise {
    :lesson(lesson) => enter_lesson(lesson, stars)
    :day(day, _) => @saved_days.change(it => it.enter(day, stars))
  }
}

fn enter_lesson(lesson: Lesson, stars: Stars) {
  if stars <= best(lesson) { return }

  // Another tab may have just done better.
  @saved.change(it => it.best[lesson.name] = max(stars, it.best.get(lesson.name) else 0))
}
