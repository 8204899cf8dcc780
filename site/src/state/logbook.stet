// The most stars that each lesson has earned, which are kept in the browser.
import json { Json }
import storage
import ../rules/debrief { Stars }
import ../rules/lessons { Lesson }

data Logbook { best: Map<Text, Stars> = Map() }
Logbook is Json

live saved = storage.slot("logbook", Logbook {})

pub fn best(lesson: Lesson) -> Stars { @saved.value.best.get(lesson.name) else 0 }

pub fn enter(lesson: Lesson, stars: Stars) {
  if stars <= best(lesson) { return }

  // Another tab may have just done better.
  @saved.change(it => it.best[lesson.name] = max(stars, it.best.get(lesson.name) else 0))
}
