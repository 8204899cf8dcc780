import ../rules/day { Day }
import ../state/logbook
import ../state/session
import ./conditions { Conditions }
import ./stars { StarRow }

pub view RecentDayList(today: Day) {
  <section class="recent">
    <h3 class="eyebrow">"Recent days"</h3>
    if logbook.recent_days.is_empty() {
      <p class="muted">"None yet. A day is listed here once you've sailed it to a debrief."</p>
      return
    }
    <ol>
      for sailed in logbook.recent_days {
        <li>
          <button
            class="plain"
            aria-pressed={sailed.day == today}
            on.click={session.choose_day(sailed.day)}
          >
            <Conditions day={sailed.day}/>
            <StarRow stars={sailed.stars}/>
          </button>
        </li>
      }
    </ol>
  </section>
}
