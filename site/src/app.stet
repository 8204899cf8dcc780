import widgets/toasts
import widgets/tooltips
import ./rules/debrief { Debrief }
import ./rules/recent_days { RecentDays }
import ./state/keys
import ./state/logbook
import ./state/review
import ./state/session
import ./views/briefing { BriefingScreen }
import ./views/day_briefing { DayBriefingScreen }
import ./views/debriefing { DebriefScreen }
import ./views/header { Header }
import ./views/sailing { SailingScreen }

// Stars are only saved from the debrief of one's own attempt, and never from a watched one.
claim before logbook.enter(_, _) { review.open(sailed_by: :you) returned _ }

// They're saved under the lesson or the day of that very run, and never under another.
claim before logbook.enter_lesson(lesson, _) {
  any review.open(run, sailor) returned _ { sailor == :you and run.exercise == :lesson(lesson) }
}

claim before RecentDays.enter(_, day, _) {
  any review.open(run, sailor) returned _ {
    sailor == :you and run.exercise is :day(sailed, _) and sailed == day
  }
}

// What's saved is just what the debrief awarded.
claim before logbook.enter(_, stars) { Debrief.stars returned stars }

// Every day counts as one screen, so that changing a setting doesn't scroll the page.
live screen = (session.lesson, session.phase == :briefing, session.phase == :debrief)

// On a phone, the button that leads to the next screen may be a long way down.
task show_top {
  restart on @screen

  Window.scroll_to("top")
}

// A phone has room for only some of the lessons. Its height changes as it's scrolled, so only a new
// width counts.
task show_lesson {
  restart on @screen, review.report.replay.tape

  loop {
    Window.scroll_into_view("lesson-{session.lesson?.name else "day"}")
    width = Window.size().0
    while Window.size().0 == width { await Window.wait_for(["resize"]) }
  }
}

view Page() {
  <div
    id="top"
    class="app dark"
    class.at-helm={session.phase is :sailing | :paused}
    class.debriefing={session.phase == :debrief}
    on.keydown={keys.press(event)}
  >
    <Header/>
    <main>
      match session.phase {
        :briefing => match session.exercise {
          :lesson(lesson) => <BriefingScreen lesson={lesson}/>
          :day(day, _) => <DayBriefingScreen today={day}/>
        }
        :sailing | :paused => <SailingScreen/>
        :debrief => <DebriefScreen/>
      }
    </main>
    <toasts.ToastList/>
    <tooltips.Tooltips/>
  </div>
}
