// The tape that's being gone over, and the instant of it that's showing.
import ../rules/debrief { Debrief, Freeze }
import ../rules/recording { Tape }
import ./pace { Pace }

pub type Sailor = you | skipper | friend

pub var report = Debrief(Tape { exercise: :lesson(:first_landing) })
pub var sailor = Sailor.you
pub var cursor = 0
pub var is_playing = false
pub var is_hurried = false

// The position among the report's freezes of the one that's showing, if any is.
pub var chosen: Int? = none

pub live shown = @report.timeline.at(@cursor)
pub live freeze: Freeze? = if @chosen is some(index) { @report.freezes[index] } else { none }

// Your own attempt opens at the first thing that went wrong. Anybody else's plays from its start.
pub fn open(tape: Tape, sailed_by: Sailor) {
  @report = Debrief(tape)
  @sailor = sailed_by
  @is_hurried = false
  if sailed_by == :you {
    choose(next_stop(0))
  } else {
    seek(0)
    @is_playing = true
  }
}

pub fn close() { @is_playing = false }

pub fn seek(tick: Int) {
  @cursor = tick.clamp(0, @report.timeline.end)
  @chosen = none
  @is_playing = false
}

pub fn choose(index: Int) {
  seek(@report.freezes[index].tick)
  @chosen = index
}

pub fn toggle_play() {
  // Several things can go wrong in one tick, and each gets its turn.
  if @chosen is some(index) {
    stop = next_stop(index + 1)
    if stop > index and @report.freezes[stop].tick == @cursor { return choose(stop) }
  }

  was_playing = @is_playing
  seek(if @cursor == @report.timeline.end { 0 } else { @cursor })
  @is_playing = not was_playing
}

pub fn toggle_hurry() { @is_hurried = not @is_hurried }

// The replay stops for whatever went wrong, and at the ending. `passed` of the freezes are behind
// it.
fn next_stop(passed: Int) -> Int {
  trouble = @report.freezes[passed..].find_where(found => found.event.tone() != :fine)
  if trouble is some(offset) { passed + offset } else { @report.freezes.size - 1 }
}

task play {
  run while @is_playing

  var clock = Pace { last_frame: await Window.next_frame() }
  loop {
    now = await Window.next_frame()
    stop = next_stop(@report.freezes.count(found => found.tick <= @cursor))
    reached = @cursor + clock.ticks_due(now, @is_hurried)
    if reached >= @report.freezes[stop].tick { choose(stop) } else { @cursor = reached }
  }
}
