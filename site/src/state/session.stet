// The attempt that's being sailed.
import ../rules/day { Day }
import ../rules/dials { Dials }
import ../rules/exercise { Exercise }
import ../rules/helm { Notch }
import ../rules/lessons { Lesson }
import ../rules/lines { Line }
import ../rules/recording { Recording, Tape }
import ../rules/units { ticks_per_second }
import ../rules/world { Order }
import ../words/demonstrations
import ./logbook
import ./pace { Pace }
import ./review

pub const retake_seconds = 10

pub type Phase = briefing | sailing | paused | debrief

pub var phase = Phase.briefing
pub var attempt = Recording(:lesson(:first_landing))
pub var is_hurried = false
pub var shows_forces = false

// An attempt has its own copy of its day, so these have no hold on one that has begun.
pub var dials = Dials(logbook.recent_days.first()?.day else Day {})

pub live exercise = @attempt.tape.exercise
pub live lesson: Lesson? = if @exercise is :lesson(which) { which } else { none }
pub live has_sailed = @attempt.world.tick > 0

pub fn choose(chosen: Exercise) {
  review.close()
  if chosen is :day(day, _) and day != @dials.day() { @dials = Dials(day) }
  @attempt = Recording(chosen)
  @phase = :briefing
}

pub fn choose_day(day: Day) { choose(Exercise.forecast(day)) }

pub fn set_dials(turned: Dials) {
  @dials = turned
  choose_day(turned.day())
}

pub fn surprise() { choose_day(@dials.day().surprise(Random.below(1 << 32))) }

// Every attempt begins here, and on a gusting day it meets fresh gusts.
pub fn start() {
  choose(@exercise.with_gusts(u32(Random.below(1 << 32))))
  @is_hurried = false
  @phase = :sailing
}

// Hands the boat back, paused, a little before the instant that the debrief is showing.
pub fn retake() {
  review.close()
  @attempt = @attempt.tape.up_to(max(review.cursor - retake_seconds * ticks_per_second, 0)).replay()
  @is_hurried = false
  @phase = :paused
}

pub fn finish() {
  tape = @attempt.tape
  review.open(tape, :you)
  logbook.enter(tape.exercise, review.report.stars())
  @phase = :debrief
}

// The attempt is kept, so that `finish` can open its debrief again.
pub fn watch_skipper(which: Lesson) {
  review.open(demonstrations.tape(which), :skipper)
  @phase = :debrief
}

// This leaves the dials alone, since a friend's day isn't yours until you take it up.
pub fn watch_friend(tape: Tape) {
  @attempt = Recording(tape.exercise)
  review.open(tape, :friend)
  @phase = :debrief
}

pub fn pause() {
  if @phase == :sailing { @phase = :paused }
}

pub fn toggle_pause() {
  @phase = if @phase == :sailing { :paused } else { :sailing }
}

pub fn toggle_forces() { @shows_forces = not @shows_forces }
pub fn toggle_hurry() { @is_hurried = not @is_hurried }

// Orders can be given during a pause too, which gives a beginner time to think.
pub fn give(order: Order) { @attempt.give(order) }

pub fn set_throttle(position: Int) {
  notch = Notch.of(position) else return
  if notch != @attempt.world.helm.throttle { give(:throttle(notch)) }
}

pub fn set_wheel(position: Int) {
  notch = Notch.of(position) else return
  if notch != @attempt.world.helm.wheel { give(:wheel(notch)) }
}

pub fn work(line: Line) {
  if @attempt.world.state(line).next_work() is some(next) { give(:line(line, next)) }
}

task sail {
  run while @phase == :sailing

  var clock = Pace { last_frame: await Window.next_frame() }
  while not @attempt.is_over() {
    now = await Window.next_frame()
    for _ in 0..clock.ticks_due(now, @is_hurried) { @attempt.tick() }
  }

  finish()
}
