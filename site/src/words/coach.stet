// The skipper, who stands at your elbow and mentions the one thing that matters most just now.
import ../rules/berth
import ../rules/hull
import ../rules/lines { Line }
import ../rules/units { knot, ticks_per_second }
import ../rules/world { World }
import ./names

const news_ticks = 3 * ticks_per_second

// How far she can lie from the middle of the box before one of her ends pokes out.
const room_to_spare = berth.half_length - hull.reach

const go_astern = "That's too fast. Go astern to slow her."
const go_ahead = "That's too fast astern. Go ahead to slow her."

const pass_a_line =
  "A green number is a bollard within a throw. Stop her at the berth, and pass a line."

const use_the_spring =
  "The crew haul her in while a line is in hand. If they can't, make the bow spring fast."

pub fn hint(world: World) -> Text {
  // Somebody who obeys must never drive her harder the way that she's already going.
  claim if result == go_astern { not (world.boat.velocity.dot(world.boat.heading) < 0.0) }
  claim if result == go_ahead { world.boat.velocity.dot(world.boat.heading) < 0.0 }

  // Only a mishap or the fenders come before slowing her, whatever her lines are doing.
  spec limit = (1.2 + 0.12 * (world.boat.position - berth.center).length()) * knot
  claim if news(world) is none
      and not world.is_moored()
      and world.fenders.side == world.berth().side {
    (result == go_astern or result == go_ahead) == (world.boat.speed() > limit)
  }

  // Somebody who obeys must never make a throw that can't reach.
  claim every line in Line.all {
    if result == get_ashore(line) { world.lead(line).distance() <= 7.0 }
  }

  claim if result == pass_a_line {
    any line in world.berth().required { world.lead(line).distance() <= 7.0 }
  }

  claim if result == use_the_spring {
    world.state(:bow_spring) is :in_hand(_) or world.lead(:bow_spring).distance() <= 7.0
  }

  if news(world) is some(text) { return text }
  if world.is_moored() { return "That's it. Hands off, and let her settle." }
  side = world.berth().side
  if world.fenders.side != side { return "Hang the fenders on her {side.name} side." }
  distance = berth.distance_off(world.boat)
  if world.boat.speed() > (1.2 + 0.12 * distance) * knot {
    return if world.boat.speed_ahead() < 0.0 { go_ahead } else { go_astern }
  }

  if Line.all.any(line => world.state(line) is :in_hand(_) | :fast(_)) {
    tying_up(world)
  } else {
    approaching(world)
  }
}

fn news(world: World) -> Text? {
  // A contact is news as it begins, and again whenever its grade worsens.
  knock = world.contacts.all
    .filter(contact => contact.severity() != :kiss)
    .max_by(contact => (contact.graded_tick, Int(contact.severity())))
  if knock is some(contact) and world.tick - contact.graded_tick < news_ticks {
    return "{names.contact(contact)}. We'll look at that in the debrief."
  }

  latest = try world.mishaps.last()
  if world.tick - latest.tick < news_ticks {
    "{names.mishap(latest)}. Coil it and try again."
  } else {
    none
  }
}

fn approaching(world: World) -> Text {
  if world.berth().required.any(line => world.lead(line).is_in_range()) { return pass_a_line }

  "Work her toward the box, no faster than you'd care to hit it."
}

fn warping_in(world: World) -> Text {
  facing = world.berth().side.facing()
  ahead = world.boat.position.x * facing
  if world.boat.heading.x * facing <= 0.0 {
    return "She's the wrong way round. Let go, and turn her."
  }

  if ahead < -room_to_spare {
    return "She's short of the box. Ease any line that holds her back, and nudge ahead."
  }

  if ahead > room_to_spare {
    return "She's past the box. Ease any line that holds her there, and nudge astern."
  }

  if world.state(:bow_spring) is :fast(_) {
    return "Steer away from the quay, and motor slow ahead against the spring."
  }

  if world.is_too_slack(:bow_spring) { return haul_in(:bow_spring) }
  if world.state(:bow_spring) is :in_hand(_) or world.lead(:bow_spring).is_in_range() {
    return use_the_spring
  }

  "The crew haul her in while a line is in hand. The bow spring won't reach from here."
}

fn tying_up(world: World) -> Text {
  if not world.berth().holds(world.boat) { return warping_in(world) }
  if world.lines_to_shorten().first() is some(line) {
    return "Ease the {line.label.lower_ascii()}. It's too slack to hold her."
  }

  required = world.berth().required
  in_hand = required.filter(line => world.state(line) is :in_hand(_))
  if in_hand.first_where(line => not world.is_too_slack(line)) is some(line) {
    return "Make the {line.label.lower_ascii()} fast."
  }

  if in_hand.first() is some(line) { return haul_in(line) }
  to_throw = Line.all.filter(line => required.has(line) and world.state(line) is not :fast(_))
  if to_throw.first_where(line => world.lead(line).is_in_range()) is some(line) {
    return get_ashore(line)
  }

  if to_throw.first() is some(line) { return close_the_gap(world, line) }
  if world.helm.throttle != 0 {
    "All fast. Put her in neutral."
  } else {
    "Wait for her to lie still."
  }
}

fn close_the_gap(world: World, line: Line) -> Text {
  way = if world.lead(line).span().dot(world.boat.heading) < 0.0 { "astern" } else { "ahead" }
  "The {line.label.lower_ascii()} won't reach. Nudge {way} until its number is green."
}

fn get_ashore(line: Line) -> Text { "Get the {line.label.lower_ascii()} ashore." }
fn haul_in(line: Line) -> Text { "Let the crew haul in the {line.label.lower_ascii()}." }
