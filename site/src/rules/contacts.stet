// The list of contacts. A touch lasts for many ticks, and is listed once, as it begins.
import ./boat { Boat }
import ./hull { Part }
import ./touch { Surface, Touch }
import ./units { knot, ticks_per_second }
import ./vector { Vector }

// A part that has been clear for longer than this makes a new contact when it touches again.
const clear_ticks = ticks_per_second

pub type Severity = kiss | bump | scrape | crash

// `spot` is where she touched, as seen from aboard.
pub data Contact {
  tick: Int,
  obstacle: Text,
  part: Part,
  surface: Surface,
  spot: Vector,
  speed: F64,
}

pub fn Contact.severity(self) -> Severity {
  match @surface {
    :fender if @speed <= 0.5 * knot => :kiss
    :fender if @speed <= 1.2 * knot => :bump
    :hull if @speed <= 0.5 * knot => :scrape
    else => :crash
  }
}

pub type ContactLog {
  pub readonly all: List<Contact> = [],
  last_touched: Map<(Text, Part, Surface), Int> = Map(),
}

pub fn ContactLog.new() -> ContactLog { ContactLog {} }

pub fn ContactLog.note(edit self, tick: Int, boat: Boat, touches: [Touch]) {
  for touch in touches {
    Touch { obstacle, surface, spot, .. } = touch
    part = touch.part()
    last = @last_touched.get((obstacle, part, surface))
    if not (last is some(then) and tick - then <= clear_ticks) {
      speed = max(touch.closing_speed(boat), 0.0)
      @all.push(Contact { tick, obstacle, part, surface, spot, speed })
    }

    @last_touched[(obstacle, part, surface)] = tick
  }
}
