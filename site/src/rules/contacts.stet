// The list of contacts. A touch lasts for many ticks, and is listed once, as it begins.
import ./boat { Boat }
import ./hull { Part }
import ./touch { Surface, Touch }
import ./units { knot, ticks_per_second }
import ./vector { Vector }

// A part that has been clear for longer than this makes a new contact when it touches again.
const clear_ticks = ticks_per_second

pub type Severity = kiss | bump | scrape | crash

// `spot` is where she touched, as seen from aboard.
pub data Contact {
  tick: Int,
  obstacle: Text,
  part: Part,
  surface: Surface,
  spot: Vector,
  speed: F64,
}

pub fn Contact.severity(self) -> Severity {
  match @surface {
    :fender if @speed <= 0.5 * knot => :kiss
    :fender if @speed <= 1.2 * knot => :bump
    :hull if @speed <= 0.5 * knot => :scrape
    else => :crash
  }
}

// Touches of one kind run together into one contact. The text is the obstacle's name.
type Kind = (Text, Part, Surface)

pub type ContactLog { pub readonly all: List<Contact> = [], last_touched: Map<Kind, Int> = Map() }

pub fn ContactLog.new() -> ContactLog { ContactLog {} }

pub spec fn ContactLog.is_blank(self) -> Bool { @all.is_empty() and @last_touched.is_empty() }

pub fn ContactLog.note(edit self, tick: Int, boat: Boat, touches: [Touch]) {
  claim @follows(old self, tick, boat, touches)

  for done, touch in touches {
    invariant @keeps(old self)
    invariant every index in old @all.size..@all.size { @all[index].is_from(touches, tick, boat) }
    invariant every kind: Kind { @counts(kind, old self, tick, touches[..done]) }

    Touch { obstacle, surface, spot, .. } = touch
    part = touch.part()
    last = @last_touched.get((obstacle, part, surface))
    if not (last is some(then) and tick - then <= clear_ticks) {
      speed = max(touch.closing_speed(boat), 0.0)
      @all.push(Contact { tick, obstacle, part, surface, spot, speed })
    }

    @last_touched[(obstacle, part, surface)] = tick
  }
}

// Whether this log is the one before, with just what these touches add to it.
pub spec fn ContactLog.follows(
  self,
  before: ContactLog,
  tick: Int,
  boat: Boat,
  touches: [Touch],
) -> Bool {
  @keeps(before)
    and (every index in before.all.size..@all.size { @all[index].is_from(touches, tick, boat) })
    and (every kind: Kind { @counts(kind, before, tick, touches) })
}

spec fn ContactLog.keeps(self, before: ContactLog) -> Bool {
  before.all.size <= @all.size and identical(@all[..before.all.size], before.all)
}

spec fn Contact.is_from(self, touches: [Touch], tick: Int, boat: Boat) -> Bool {
  @tick == tick and any touch in touches {
    (@obstacle, @part, @surface) == (touch.obstacle, touch.part(), touch.surface)
      and identical(@spot, touch.spot)
      and identical(@speed, max(touch.closing_speed(boat), 0.0))
  }
}

// A kind gains one contact if it's touching after more than a second clear, and otherwise none.
spec fn ContactLog.counts(
  self,
  kind: Kind,
  before: ContactLog,
  tick: Int,
  touches: [Touch],
) -> Bool {
  is_touching = touches.any(touch => (touch.obstacle, touch.part(), touch.surface) == kind)
  last = before.last_touched.get(kind)
  is_new = is_touching and if last is some(then) { tick - then > ticks_per_second }
  @listed(kind) == before.listed(kind) + (if is_new { 1 } else { 0 })
    and @last_touched.get(kind) == if is_touching { some(tick) } else { last }
}

spec fn ContactLog.listed(self, kind: Kind) -> Int {
  @all.count(contact => (contact.obstacle, contact.part, contact.surface) == kind)
}
