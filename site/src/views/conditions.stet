import ../rules/day { Day }
import ../words/days

// A day in two lines, so that a list of them is easy to run an eye down.
pub view Conditions(day: Day) {
  <span class="conditions">
    <span class="weather">"{days.wind(day)} · {days.current(day)}"</span>
    <span class="mooring">"{days.side(day.side)} side to · {days.gap(day)}"</span>
  </span>
}
