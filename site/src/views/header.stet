import icons { Icon }
import ../rules/lessons { Lesson }
import ../state/logbook
import ../state/session
import ../words/briefings
import ../words/days
import ./help { HelpButton }
import ./stars { StarRow }

pub view Header() {
  <header>
    <h1><Icon name={icons.anchor}/>"Bringing the Boat Alongside"</h1>
    <nav aria-label="Lessons">
      for lesson in Lesson.all { <LessonButton lesson={lesson}/> }
      <DayButton/>
    </nav>
    <HelpButton/>
  </header>
}

view LessonButton(lesson: Lesson) {
  <button
    id="lesson-{lesson.name}"
    class="ghost"
    aria-current={if lesson == session.lesson { "step" }}
    on.click={session.choose(:lesson(lesson))}
  >
    <small>"Lesson {Int(lesson) + 1}" <StarRow stars={logbook.best(lesson)}/></small>
    <span>{briefings.of(lesson).title}</span>
  </button>
}

// This shows no stars, since each day has its own.
view DayButton() {
  <button
    id="lesson-day"
    class="ghost"
    aria-current={if session.exercise is :day(_, _) { "step" }}
    on.click={session.choose_day(session.dials.day())}
  >
    <small>"Any weather"</small>
    <span>{days.title}</span>
  </button>
}
