import ../rules/day { Day }
import ../words/days

// A day in words. A line only breaks between two of its conditions.
pub view Conditions(day: Day) {
  <span class="conditions">
    for index, condition in days.conditions(day) key index {
      if index > 0 { " · " }
      <span>{condition}</span>
    }
  </span>
}
