// The list of contacts. A touch lasts for many ticks, and is listed once, as it begins. From
// then on, it keeps the worst instant that it has had.
import ./boat { Boat }
import ./hull { Part }
import ./touch { Surface, Touch }
import ./units { kilogram, knot, ticks_per_second }
import ./vector { Vector }

// A part that has been clear for longer than this makes a new contact when it touches again.
const clear_ticks = ticks_per_second

// Any faster than this is more than a kiss or a scrape.
pub const gentle_speed = 0.5 * knot

// Touches closer than this are at one place. That's more than another boat's corner can slide in a
// tick, and less than the gap between two of her own.
const place_size = 0.3

// Corners that slide past each other press with less than this.
const ramming_force = 1000.0 * kilogram

// These go from the mildest to the worst.
pub type Severity = kiss | bump | scrape | crash

pub data Contact {
  // When it began.
  tick: Int,
  obstacle: Text,
  part: Part,
  surface: Surface,
  // When it was closing fastest, where that was as seen from aboard, and how fast.
  worst_tick: Int,
  spot: Vector,
  speed: F64,
  // When it reached the grade that it has.
  graded_tick: Int,
}

pub fn Contact.severity(self) -> Severity {
  match @surface {
    :fender if @speed <= gentle_speed => :kiss
    :fender if @speed <= 1.2 * knot => :bump
    :hull if @speed <= gentle_speed => :scrape
    else => :crash
  }
}

pub proof fn faster_is_never_kinder(before: Contact, after: Contact) {
  require after.surface == before.surface and after.speed > before.speed

  claim Int(after.severity()) >= Int(before.severity())
}

// Touches of one kind run together into one contact. The text is the obstacle's name.
type Kind = (Text, Part, Surface)

fn kind_of(touch: Touch) -> Kind { (touch.obstacle, touch.part(), touch.surface) }
fn Contact.kind(self) -> Kind { (@obstacle, @part, @surface) }

pub type ContactLog {
  pub readonly all: List<Contact> = [],
  last_touched: Map<Kind, Int> = Map(),
  last_listed: Map<Kind, Int> = Map(),
  // The touches of the tick before.
  pressing: List<Touch> = [],
}
  // Whatever has touched has been listed.
  claim every kind: Kind {
    if @last_touched.has(kind) { @listed(kind) > 0 }
  }

pub fn ContactLog.new() -> ContactLog { ContactLog {} }

pub spec fn ContactLog.is_blank(self) -> Bool {
  @all.is_empty() and @last_touched.is_empty() and @last_listed.is_empty() and @pressing.is_empty()
}

pub fn ContactLog.note(edit self, tick: Int, boat: Boat, touches: [Touch]) {
  claim @follows(old self, tick, boat, touches)

  // Whatever else is touching, a tonne or more is never passed off as slower than it was.
  claim every touch in touches {
    if touch.force(boat).push.length() >= 9810.0 {
      @latest(kind_of(touch)) is some(index) and not (touch.closing_speed(boat) > @all[index].speed)
    }
  }

  // All of a tick's touches belong to a contact that begins in it, so the listing comes first.
  @list(tick, boat, touches)
  @grade(tick, boat, touches)
  @pressing = touches
}

fn ContactLog.list(edit self, tick: Int, boat: Boat, touches: [Touch]) {
  claim old @all.size <= @all.size and identical(@all[..old @all.size], old @all)
  claim every index in old @all.size..@all.size { @all[index].begins_with(touches, tick, boat) }
  claim every kind: Kind { @counts(kind, old self, tick, boat, touches, touches.size) }

  for done, touch in touches {
    invariant old @all.size <= @all.size and identical(@all[..old @all.size], old @all)
    invariant every index in old @all.size..@all.size {
      @all[index].begins_with(touches, tick, boat)
    }

    invariant every kind: Kind { @counts(kind, old self, tick, boat, touches, done) }
    invariant identical(@pressing, old @pressing)

    kind = kind_of(touch)

    // A blow within a contact's first second is part of that contact.
    if not is_recent(@last_touched.get(kind), tick)
        or (not is_recent(@last_listed.get(kind), tick)
          and is_blow(touch, boat, touches, @pressing)) {
      @all.push(Contact {
        tick,
        obstacle: touch.obstacle,
        part: touch.part(),
        surface: touch.surface,
        worst_tick: tick,
        spot: touch.spot,
        speed: speed_of(touch, boat, touches),
        graded_tick: tick,
      })

      @last_listed[kind] = tick
    }

    @last_touched[kind] = tick
  }
}

fn ContactLog.grade(edit self, tick: Int, boat: Boat, touches: [Touch]) {
  proved require every touch in touches { @listed(kind_of(touch)) > 0 }

  claim never panics
  claim @all.size == old @all.size and @keeps(old self, tick, boat, touches)
  claim every kind: Kind { @listed(kind) == old @listed(kind) }
  claim every touch in touches { @allows_for(touch, boat, touches) }

  for done, touch in touches {
    invariant @all.size == old @all.size
    invariant every index, was in old @all { @all[index].kind() == was.kind() }
    invariant every kind: Kind { @latest(kind) == old @latest(kind) }
    invariant every kind: Kind { @listed(kind) == old @listed(kind) }
    invariant @keeps(old self, tick, boat, touches)
    invariant every other in touches[..done] { @allows_for(other, boat, touches) }

    index = @latest(kind_of(touch)) else panic("a touch belongs to no contact")
    @all[index].worsen(tick, touch.spot, speed_of(touch, boat, touches))
  }
}

fn Contact.worsen(edit self, tick: Int, spot: Vector, speed: F64) {
  if speed > @speed {
    grade = @severity()
    (@worst_tick, @spot, @speed) = (tick, spot, speed)
    if @severity() != grade { @graded_tick = tick }
  }
}

// The position of the contact that a touch of this kind now belongs to.
fn ContactLog.latest(self, kind: Kind) -> Int? { @all.find_last_where(it => it.kind() == kind) }

fn speed_of(touch: Touch, boat: Boat, touches: [Touch]) -> F64 {
  if is_sliding_past(touch, boat, touches) { 0.0 } else { max(touch.closing_speed(boat), 0.0) }
}

fn is_recent(last: Int?, tick: Int) -> Bool { last is some(then) and tick - then <= clear_ticks }

// Whether a place that was clear has just struck hard.
fn is_blow(touch: Touch, boat: Boat, touches: [Touch], earlier: [Touch]) -> Bool {
  touch.closing_speed(boat) > gentle_speed
    and not earlier.any(other => is_same_place(touch, other))
    and not is_sliding_past(touch, boat, touches)
}

// Two corners that slide past each other can seem to meet head on, but then there's a gentle touch
// at the same place. A ramming can have one too, and is told apart by its force.
fn is_sliding_past(touch: Touch, boat: Boat, touches: [Touch]) -> Bool {
  touch.closing_speed(boat) > gentle_speed
    and touch.force(boat).push.length() < ramming_force
    and touches.any(
      other => is_same_place(touch, other) and other.closing_speed(boat) <= gentle_speed
    )
}

fn is_same_place(first: Touch, second: Touch) -> Bool {
  first.obstacle == second.obstacle
    and first.surface == second.surface
    and (first.spot - second.spot).length() < place_size
}

// Whether this log is the one before, with just what these touches add to it or make worse.
pub spec fn ContactLog.follows(
  self,
  before: ContactLog,
  tick: Int,
  boat: Boat,
  touches: [Touch],
) -> Bool {
  @keeps(before, tick, boat, touches)
    and (every index in before.all.size..@all.size { @all[index].begins_with(touches, tick, boat) })
    and (every kind: Kind { @counts(kind, before, tick, boat, touches, touches.size) })
    and (every touch in touches { @allows_for(touch, boat, touches) })
    and identical(@pressing, touches)
}

// No contact is graded more kindly than its worst instant.
spec fn ContactLog.allows_for(self, touch: Touch, boat: Boat, touches: [Touch]) -> Bool {
  @latest(kind_of(touch)) is some(index)
    and (is_sliding_past(touch, boat, touches)
      or not (touch.closing_speed(boat) > @all[index].speed))
}

// A contact only changes while it's the latest of its kind, and by a touch that's faster.
spec fn ContactLog.keeps(
  self,
  before: ContactLog,
  tick: Int,
  boat: Boat,
  touches: [Touch],
) -> Bool {
  before.all.size <= @all.size and every index, was in before.all {
    now = @all[index]
    identical(now, was)
      or (now.tick == was.tick
        and now.kind() == was.kind()
        and @latest(was.kind()) == index
        and now.speed > was.speed
        and now.is_from(touches, tick, boat)
        and now.graded_tick
          == if now.severity() == was.severity() { was.graded_tick } else { tick })
  }
}

spec fn Contact.begins_with(self, touches: [Touch], tick: Int, boat: Boat) -> Bool {
  @tick == tick and @graded_tick == tick and @is_from(touches, tick, boat)
}

// Whether its worst instant is one of these touches.
spec fn Contact.is_from(self, touches: [Touch], tick: Int, boat: Boat) -> Bool {
  @worst_tick == tick and any touch in touches {
    @kind() == kind_of(touch)
      and identical(@spot, touch.spot)
      and identical(@speed, speed_of(touch, boat, touches))
  }
}

// A kind gains one contact if it's touching after more than a second clear, or takes a blow more
// than a second after its last contact, and otherwise none. `done` of the touches have been noted.
spec fn ContactLog.counts(
  self,
  kind: Kind,
  before: ContactLog,
  tick: Int,
  boat: Boat,
  touches: [Touch],
  done: Int,
) -> Bool {
  require 0 <= done <= touches.size

  is_touching = touches[..done].any(touch => (touch.obstacle, touch.part(), touch.surface) == kind)
  is_struck = touches[..done].any(
    touch => (touch.obstacle, touch.part(), touch.surface) == kind
      and is_blow(touch, boat, touches, before.pressing)
  )
  (touched, listed) = (before.last_touched.get(kind), before.last_listed.get(kind))
  is_new = (is_touching and if touched is some(then) { tick - then > ticks_per_second })
    or (is_struck and if listed is some(then) { tick - then > ticks_per_second })
  @listed(kind) == before.listed(kind) + (if is_new { 1 } else { 0 })
    and @last_touched.get(kind) == (if is_touching { some(tick) } else { touched })
    and @last_listed.get(kind) == (if is_new { some(tick) } else { listed })
}

spec fn ContactLog.listed(self, kind: Kind) -> Int {
  @all.count(contact => (contact.obstacle, contact.part, contact.surface) == kind)
}
