import icons { Icon }
import ../rules/lessons { Lesson }
import ../state/review
import ../state/session
import ../state/sharing
import ../words/days

// Where to go from the debrief.
pub view NextSteps() {
  live is_yours = review.sailor == :you
  live passed = if @is_yours and review.report.stars() > 0 { session.lesson } else { none }

  <div class="actions">
    if @passed is some(passed) { <OnwardButton passed={passed}/> }
    <button class.primary={@passed is none} on.click={session.start()}>
      <Icon name={icons.ship_wheel}/>
      if @is_yours { "Try again" } else { "Take the helm" }
    </button>
    if @is_yours {
      <button
        data-tip="Take the helm again, from just before this moment"
        on.click={session.retake()}
      >
        <Icon name={icons.rewind}/>
        "Retake last {session.retake_seconds} s"
      </button>
    }
    if review.sailor != :skipper {
      match session.exercise {
        :lesson(lesson) => <WatchButton lesson={lesson}/>
        :day(day, _) => <button on.click={session.choose_day(day)}>
          <Icon name={icons.cloud_sun}/>"Change the day"
        </button>
      }
    } else if session.has_sailed {
      <button on.click={session.finish()}>
        <Icon name={icons.arrow_left}/>"Back to your debrief"
      </button>
    }
    if @is_yours {
      <button on.click={sharing.copy_link()}><Icon name={icons.link}/>"Copy link"</button>
    }
  </div>
}

view OnwardButton(passed: Lesson) {
  if passed.next() is some(next) {
    <button class="primary" on.click={session.choose(:lesson(next))}>
      "Next lesson"<Icon name={icons.arrow_right}/>
    </button>
  } else {
    <button class="primary" on.click={session.choose_day(session.dials.day())}>
      "On to {days.title}"<Icon name={icons.arrow_right}/>
    </button>
  }
}

pub view WatchButton(lesson: Lesson) {
  <button on.click={session.watch_skipper(lesson)}>
    <Icon name={icons.eye}/>"Watch the skipper"
  </button>
}
