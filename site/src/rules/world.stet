// Everything about one attempt, at one instant. It changes in two ways only, by an order or by a
// tick, and neither reads a clock or a random number.
import ./berth { hold_ticks }
import ./boat { Boat, Side }
import ./contacts { ContactLog }
import ./exercise { Exercise }
import ./force { Force }
import ./harbor
import ./helm { Helm, Notch }
import ./hull { Fenders }
import ./lines { Lead, Line, Mishap, Work }
import ./rope
import ./setup { Setup }
import ./touch { Obstacle, Touch }
import ./units { ticks_per_second }

pub const time_limit = 10 * 60 * ticks_per_second

pub type Order = throttle(Notch) | wheel(Notch) | fenders(Side?) | line(Line, Work)
pub type Outcome = complete | left_harbor | out_of_time
pub data LineMishap { tick: Int, line: Line, mishap: Mishap }

pub type World {
  pub readonly exercise: Exercise,
  // These follow from the exercise, and are kept so that a tick doesn't have to work them out.
  pub readonly setup: Frozen<Setup>,
  obstacles: Frozen<List<Obstacle>>,
  pub readonly boat: Boat,
  pub readonly tick: Int = 0,
  pub readonly helm: Helm = Helm {},
  pub readonly fenders: Fenders = Fenders {},
  pub readonly contacts: ContactLog = ContactLog(),
  pub readonly mishaps: List<LineMishap> = [],
  // For how many ticks in a row she has been moored.
  pub readonly moored_ticks: Int = 0,
  states: [lines.State; 4] = [lines.State.aboard; 4],
}
  claim identical(@setup.value, @exercise.setup())
  claim identical(@obstacles.value, @setup.value.obstacles())

pub fn World.new(exercise: Exercise) -> World {
  claim result.exercise == exercise and result.tick == 0 and result.moored_ticks == 0
  claim result.contacts.is_blank()

  setup = exercise.setup()
  World {
    exercise,
    setup: Frozen.of(setup),
    obstacles: Frozen.of(setup.obstacles()),
    boat: setup.start,
  }
}

pub fn World.berth(self) -> read berth.Berth { @setup.berth }
pub fn World.state(self, line: Line) -> lines.State { @states[Int(line)] }

pub fn World.lead(self, line: Line) -> Lead {
  Lead(@boat, line.cleat_on(@berth().side), @berth().bollard(line))
}

pub fn World.is_secured(self, line: Line) -> Bool { @state(line).is_secured(@lead(line)) }
pub fn World.is_too_slack(self, line: Line) -> Bool { @state(line).is_too_slack(@lead(line)) }

// These are required and fast, and still don't secure her.
pub fn World.lines_to_shorten(self) -> List<Line> {
  @berth().required.filter(line => @state(line) is :fast(_) and @is_too_slack(line))
}

pub fn World.is_moored(self) -> Bool {
  claim if result {
    @helm.throttle == 0 and @berth().holds(@boat) and berth.is_still(@boat)
  }

  claim if result { @is_tied_up() }

  // Nothing more is asked of her.
  claim if @helm.throttle == 0
      and @is_tied_up()
      and @berth().holds(@boat)
      and berth.is_still(@boat) {
    result
  }

  @helm.throttle == 0
    and @berth().required.all(line => @is_secured(line))
    and @berth().holds(@boat)
    and berth.is_still(@boat)
}

// Every required line is fast, and at most a meter longer than the way to its bollard.
spec fn World.is_tied_up(self) -> Bool {
  every line in @berth().required {
    @state(line) is :fast(length) and length - @lead(line).span().length() <= 1.0
  }
}

// This is none while the attempt is still going on.
pub fn World.outcome(self) -> Outcome? {
  // The brief's second rule. `after_tick` says what `moored_ticks` counts.
  claim if result == :complete {
    @moored_ticks >= 5 * ticks_per_second and @berth().holds(@boat) and @helm.throttle == 0
  }

  claim if result == :complete { @is_tied_up() }

  claim if @is_moored() and @moored_ticks >= 5 * ticks_per_second { result == :complete }

  spec is_in_harbor = @boat.position.x.abs() <= 42.0 and @boat.position.y <= 36.0
  claim if result != :complete {
    (result == :left_harbor) == (not is_in_harbor)
      and (result == :out_of_time) == (is_in_harbor and @tick >= 600 * ticks_per_second)
  }

  if @moored_ticks >= hold_ticks and @is_moored() { return :complete }
  if not harbor.has(@boat.position) { return :left_harbor }
  if @tick >= time_limit { return :out_of_time }
  none
}

pub fn World.after_order(take self, order: Order) -> World {
  claim result.exercise == old @exercise
  claim result.tick == old @tick and identical(result.boat, old @boat)
  claim identical(result.contacts, old @contacts)
  claim result.moored_ticks == if result.is_moored() { old @moored_ticks } else { 0 }
  claim result.helm.throttle == if order is :throttle(notch) { notch } else { old @helm.throttle }

  // A line only becomes fast by the order to make that very line fast.
  claim every line in Line.all {
    if result.state(line) is :fast(_) {
      (old self).state(line) is :fast(_) or order == :line(line, :make_fast)
    }
  }

  // An order is worked on its own line, and on no other.
  claim every line in Line.all {
    was = (old self).state(line)
    identical(
      result.state(line),
      if order is :line(worked, work) and worked == line { was.after_work(work) } else { was },
    )
  }

  match order {
    :throttle(notch) => @helm.throttle = notch
    :wheel(notch) => @helm.wheel = notch
    :fenders(side) => @fenders = @fenders.hung_on(side)
    :line(line, work) => @states[Int(line)] = @state(line).after_work(work)
  }

  if not @is_moored() { @moored_ticks = 0 }
  self
}

pub fn World.after_tick(take self) -> World {
  claim result.exercise == old @exercise
  claim result.tick == old @tick + 1
  claim identical(result.boat, (old @boat).moved_by(old @forces()))
  claim result.contacts.follows(old @contacts, result.tick, result.boat, result.touches())
  claim result.moored_ticks == if result.is_moored() { old @moored_ticks + 1 } else { 0 }
  claim result.helm.throttle == old @helm.throttle

  @boat = @boat.moved_by(@forces())
  @tick += 1
  @helm = @helm.after_tick()
  @fenders = @fenders.after_tick()
  @tend_lines()
  @contacts.note(@tick, @boat, @touches())
  @moored_ticks = if @is_moored() { @moored_ticks + 1 } else { 0 }
  self
}

fn World.tend_lines(edit self) {
  for line in Line.all {
    (state, trouble) = @state(line).after_tick(@lead(line))
    @states[Int(line)] = state
    if trouble is some(mishap) { @mishaps.push(LineMishap { tick: @tick, line, mishap }) }
  }
}

pub fn World.touches(self) -> List<Touch> {
  claim every touch in result {
    any obstacle in @obstacles.value { obstacle.explains(touch, @boat, @fenders) }
  }

  touch.all_touches(@obstacles.value, @boat, @fenders)
}

// All that's acting on her now, and so all that will move her in the next tick.
pub fn World.forces(self) -> List<Force> {
  // The brief's first rule. A taut line has one force in this list, and any other line has none.
  claim every line in Line.all {
    result.count(force => force.source == :line(line)) == if @is_taut(line) { 1 } else { 0 }
  }

  claim every force in result {
    if force.source is :line(line) { @is_pull_of(line, force) }
  }

  weather = @setup.weather
  afloat = @helm.forces(@boat, weather.current) + weather.forces(@boat, @tick)
  pulls = @line_forces()
  presses = @touches().map(touch => touch.force(@boat))
  prove every force in afloat { force.source is not :line(_) }
  prove every force in presses { force.source is not :line(_) }
  prove every line in Line.all { afloat.count(force => force.source == :line(line)) == 0 }
  prove every line in Line.all { presses.count(force => force.source == :line(line)) == 0 }
  afloat + pulls + presses
}

fn World.line_forces(self) -> List<Force> {
  claim every line in Line.all {
    result.count(force => force.source == :line(line)) == if @is_taut(line) { 1 } else { 0 }
  }

  Line.all.filter_map(line => @line_force(line))
}

spec fn World.is_taut(self, line: Line) -> Bool {
  @state(line) is :in_hand(length) | :fast(length) and @lead(line).span().length() > length
}

spec fn World.is_pull_of(self, line: Line, force: Force) -> Bool {
  cleat = @boat.on_chart(line.cleat_on(@berth().side))
  span = @berth().bollard(line) - cleat
  identical(force.at, cleat)
    and force.twist == 0.0
    and not rope.opposes(force.push.x, span.x)
    and not rope.opposes(force.push.y, span.y)
    and rope.is_pull_along(span, @state(line).tension(@lead(line)), force.push)
}

// Nor can a slack line act on her under some other name.
pub proof fn slack_lines_might_as_well_be_aboard(world: World) {
  require every line in Line.all { not world.is_taut(line) }

  claim identical(world.forces(), World { ..world, states: [lines.State.aboard; 4] }.forces())
}

fn World.line_force(self, line: Line) -> Force? {
  spec span = @lead(line).span()
  claim (result is not none)
    == (@state(line) is :in_hand(length) | :fast(length) and span.length() > length)
  claim if result is some(force) { force.source == :line(line) and @is_pull_of(line, force) }

  lead = @lead(line)
  ashore = try @state(line).rope(lead)
  if not ashore.is_taut() { return none }
  Force { source: :line(line), at: lead.cleat, push: ashore.pull() }
}
