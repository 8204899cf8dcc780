// The tape that's being gone over, and the instant of it that's showing.
import ../rules/debrief { Debrief, Freeze }
import ../rules/recording { Tape }

pub var report = Debrief(Tape { lesson: :first_landing })
pub var cursor = 0

// The position among the report's freezes of the one that's showing, if any is.
pub var chosen: Int? = none

pub live shown = @report.timeline.at(@cursor)
pub live freeze: Freeze? = if @chosen is some(index) { @report.freezes[index] } else { none }

// This opens at the first thing that went wrong, or else at the ending.
pub fn open(tape: Tape) {
  @report = Debrief(tape)
  trouble = @report.freezes.find_where(found => found.event.tone() != :fine)
  choose(trouble else (@report.freezes.size - 1))
}

pub fn choose(index: Int) {
  @chosen = index
  @cursor = @report.freezes[index].tick
}
