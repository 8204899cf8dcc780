// The four mooring lines, and what the crew do with them.
import ./boat { Boat, Side }
import ./rope { Rope }
import ./units { tick_seconds, ticks_per_second }
import ./vector { Vector }

pub const throwing_range = 7.0
pub const flight_ticks = ticks_per_second
const coiling_ticks = 4 * ticks_per_second
pub const breaking_load = 12_000.0

// With more meters of slack than this, a line doesn't secure her.
pub const slack_limit = 1.0

// One person can hold this many newtons, and takes in slack at this many meters a second.
const hand_grip = 150.0
const hauling_speed = 0.9

// A line lands with this many meters to spare.
const landing_slack = 0.6

// `cleat` is for the starboard side, and `bollard` is how far ahead of the berth's middle the line
// goes ashore. The springs cross: the bow spring leads aft, and the stern spring forward.
pub table Line | label: Str     | cleat: Vector     | bollard: F64 {
  bow          | "Bow line"     | Vector(4.2, 0.45) | 7.5
  bow_spring   | "Bow spring"   | Vector(2.0, 1.45) | -2.5
  stern_spring | "Stern spring" | Vector(-2.6, 1.5) | 2.5
  stern        | "Stern line"   | Vector(-4.6, 1.3) | -7.5
}

pub fn Line.cleat_on(self, side: Side) -> Vector { Vector(@cleat.x, @cleat.y * side.sign) }

pub type State =
  | aboard
  | flying(ticks_left: Int)
  | coiling(ticks_left: Int)
  | in_hand(length: F64)
  | fast(length: F64)

pub type Work = pass | make_fast | ease | let_go
pub type Mishap = fell_short | parted

// Where a line would run, at one instant.
pub data Lead { cleat: Vector, bollard: Vector, cleat_velocity: Vector = Vector {} }

pub fn Lead.new(boat: Boat, spot: Vector, bollard: Vector) -> Lead {
  cleat = boat.on_chart(spot)
  Lead { cleat, bollard, cleat_velocity: boat.velocity_at(cleat) }
}

pub fn Lead.span(self) -> Vector { @bollard - @cleat }
pub fn Lead.distance(self) -> F64 { @span().length() }
pub fn Lead.is_in_range(self) -> Bool { @distance() <= throwing_range }

// This is none unless the line is on its bollard.
pub fn State.rope(self, lead: Lead) -> Rope? {
  span = lead.span()
  opening = -lead.cleat_velocity.dot(span.unit())
  match self {
    :in_hand(length) => Rope { span, length, opening, grip: hand_grip }
    :fast(length) => Rope { span, length, opening }
    :aboard | :flying(_) | :coiling(_) => none
  }
}

pub fn State.is_secured(self, lead: Lead) -> Bool {
  self is :fast(length) and length - lead.distance() <= slack_limit
}

pub fn State.is_too_slack(self, lead: Lead) -> Bool {
  self is :in_hand(length) | :fast(length) and length - lead.distance() > slack_limit
}

// What a line's one button does.
pub fn State.next_work(self) -> Work? {
  match self {
    :aboard => :pass
    :in_hand(_) => :make_fast
    :fast(_) => :ease
    :flying(_) | :coiling(_) => none
  }
}

// Work that makes no sense just now changes nothing.
pub fn State.after_work(self, work: Work) -> State {
  claim if result is :fast(_) { self is :fast(_) | :in_hand(_) }

  // A line that's let go comes off its bollard, and no order hurries the coiling.
  claim if work == :let_go and self is :in_hand(_) | :fast(_) {
    result == :coiling(4 * ticks_per_second)
  }

  claim if self is :coiling(_) { result == self }

  match (self, work) {
    (:aboard, :pass) => :flying(flight_ticks)
    (:in_hand(length), :make_fast) => :fast(length)
    (:fast(length), :ease) => :in_hand(length)
    (:in_hand(_) | :fast(_), :let_go) => :coiling(coiling_ticks)
    else => self
  }
}

pub fn State.after_tick(self, lead: Lead) -> (State, Mishap?) {
  // Time alone never makes a line fast, and only too much strain undoes one that's fast.
  claim if result.0 is :fast(_) { identical(result.0, self) }
  claim (result.1 == :parted) == (self is :fast(_) and @tension(lead) > 12_000.0)
  claim if self is :fast(_) and result.1 != :parted { identical(result.0, self) }
  claim if result.0 is :in_hand(_) {
    self is :in_hand(_) or (self is :flying(_) and lead.distance() <= 7.0)
  }

  claim if self is :coiling(left) {
    result.0 == if left > 1 { State.coiling(left - 1) } else { State.aboard }
  }

  match self {
    :flying(left) if left > 1 => (:flying(left - 1), none)
    :flying(_) if lead.is_in_range() => (:in_hand(lead.distance() + landing_slack), none)
    :flying(_) => (:coiling(coiling_ticks), :fell_short)
    :coiling(left) if left > 1 => (:coiling(left - 1), none)
    :coiling(_) | :aboard => (:aboard, none)
    :in_hand(length) => (:in_hand(tended(length, lead.distance())), none)
    :fast(_) if @tension(lead) > breaking_load => (:coiling(coiling_ticks), :parted)
    :fast(_) => (self, none)
  }
}

pub fn State.tension(self, lead: Lead) -> F64 {
  // A line that's stretched by a millimeter pulls, unless its cleat is closing at over 0.3 m/s.
  spec closing = lead.cleat_velocity.dot(lead.span().unit())
  claim if self is :in_hand(length) | :fast(length)
      and 0.001 <= lead.distance() - length <= 200.0
      and -10.0 <= closing <= 0.3 {
    result >= 3.0
  }

  claim if self is :in_hand(_) { result <= 150.0 }

  @rope(lead)?.tension() else 0.0
}

// The crew haul in until they have all the strain that they can hold, and then let the line run.
fn tended(length: F64, distance: F64) -> F64 {
  max(length - hauling_speed * tick_seconds, distance - hand_grip / rope.stiffness)
}
