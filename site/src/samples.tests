// Runs and values that tests share, and the ways to let time pass without a page.
import ./rules/contacts { Contact }
import ./rules/debrief { Debrief }
import ./rules/recording { Recording, Tape }
import ./rules/tape_text
import ./rules/touch { Surface }
import ./rules/vector { Vector }
import ./rules/world { World }

// A `run` is the part of a shared link after its "#".
pub fn tape_of(run: Str) -> Tape { tape_text.parse(run) else panic("the link was refused") }
pub fn debrief_of(run: Str) -> Debrief { Debrief(tape_of(run)) }

// These orders are timed for the usual gusts of this day, and earn three stars in them.
pub const gusty_orders =
  "0q0e0j180f0m220k340e240v40w40x40f0h40w200r20d0z260A60c0n80s260d0l40D100E200"

pub const gusty_landing = "day-starboard-NW16g-E8-20.{gusty_orders}"
pub const same_in_steady_wind = "day-starboard-NW16-E8-20.{gusty_orders}"

// This has the longest words in the briefing and on the instruments.
pub const wordiest_day = "day-starboard-NW20g-W15-16.0"

// A contact of her bow with the quay.
pub fn contact_of(surface: Surface, speed: F64, spot: Vector = Vector {}) -> Contact {
  Contact {
    tick: 0,
    obstacle: "the quay",
    part: :bow,
    surface,
    worst_tick: 0,
    spot,
    speed,
    graded_tick: 0,
  }
}

pub fn sail_for(edit run: Recording, ticks: Int) {
  for _ in 0..ticks { run.tick() }
}

// Unlike a recording, a bare world sails on after its ending.
pub fn after_ticks(take world: World, ticks: Int) -> World {
  for _ in 0..ticks { world = world.after_tick() }
  world
}
