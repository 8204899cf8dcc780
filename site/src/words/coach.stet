// The skipper, who stands at your elbow and mentions the one thing that matters most just now.
import ../rules/berth
import ../rules/lines { Line }
import ../rules/units { knot, ticks_per_second }
import ../rules/world { World }
import ./names

const news_ticks = 3 * ticks_per_second

pub fn hint(world: World) -> Text {
  if news(world) is some(text) { return text }
  if world.is_moored() { return "That's it. Hands off, and let her settle." }
  side = world.berth().side
  if world.fenders.side != side { return "Hang the fenders on her {side.name} side." }
  if Line.all.any(line => world.state(line) is :in_hand(_) | :fast(_)) {
    tying_up(world)
  } else {
    approaching(world)
  }
}

fn news(world: World) -> Text? {
  knock = world.contacts.all.last_where(contact => contact.severity() != :kiss)
  if knock is some(contact) and world.tick - contact.tick < news_ticks {
    return "{names.contact(contact)}. We'll look at that in the debrief."
  }

  latest = try world.mishaps.last()
  if world.tick - latest.tick < news_ticks {
    "{names.mishap(latest)}. Coil it and try again."
  } else {
    none
  }
}

fn approaching(world: World) -> Text {
  distance = (world.boat.position - berth.center).length()
  if distance < 12.0 and world.boat.speed() > 1.8 * knot {
    return "That's too fast. Go astern to slow her."
  }

  if world.berth().required.any(line => world.lead(line).is_in_range()) {
    return "A green number is a bollard within a throw. Stop her at the berth, and pass a line."
  }

  "Work her toward the box, no faster than you'd care to hit it."
}

fn tying_up(world: World) -> Text {
  required = world.berth().required
  is_inside = world.berth().holds(world.boat)
  if not is_inside and world.state(:bow_spring) is :fast(_) {
    return "Steer away from the quay, and motor slow ahead against the spring."
  }

  if not is_inside {
    return "She isn't all in the box. Crew haul on a line in hand, and you can motor against one that's fast."
  }

  if required.first_where(line => world.state(line) is :in_hand(_)) is some(line) {
    return "Make the {line.label.lower_ascii()} fast."
  }

  if required.first_where(line => world.state(line) is not :fast(_)) is some(line) {
    return "Get the {line.label.lower_ascii()} ashore."
  }

  if world.helm.throttle != 0 {
    "All fast. Put her in neutral."
  } else {
    "Wait for her to lie still."
  }
}
