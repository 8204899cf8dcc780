// The skipper, who stands at your elbow and mentions the one thing that matters most just now.
import ../rules/berth
import ../rules/boat { Boat }
import ../rules/hull
import ../rules/lines { Line }
import ../rules/units { knot, ticks_per_second }
import ../rules/world { World }
import ./hints { Hint }

const news_ticks = 3 * ticks_per_second

// How far she can lie from the middle of the box before one of her ends pokes out.
const room_to_spare = berth.half_length - hull.reach

// She may do this many knots at the berth, and this much more for each meter that she's off it.
const knots_at_berth = 1.2
const knots_per_meter = 0.12

pub fn hint(world: World) -> Text {
  // Somebody who obeys must never drive her harder the way that she's already going.
  spec go_astern = Hint.go_astern.words()
  spec go_ahead = Hint.go_ahead.words()
  claim if result == go_astern { not (world.boat.velocity.dot(world.boat.heading) < 0.0) }
  claim if result == go_ahead { world.boat.velocity.dot(world.boat.heading) < 0.0 }

  // Only a mishap or the fenders come before slowing her, whatever her lines are doing.
  spec limit = (1.2 + 0.12 * (world.boat.position - berth.center).length()) * knot
  claim if news(world) is none
      and not world.is_moored()
      and world.fenders.side == world.berth().side {
    (result == go_astern or result == go_ahead) == (world.boat.speed() > limit)
  }

  // Somebody who obeys must never make a throw that can't reach.
  claim every line in Line.all {
    if result == Hint.get_ashore(line).words() { world.lead(line).distance() <= 7.0 }
  }

  claim if result == Hint.pass_a_line.words() {
    any line in world.berth().required { world.lead(line).distance() <= 7.0 }
  }

  claim if result == Hint.use_the_spring.words() {
    world.state(:bow_spring) is :in_hand(_) or world.lead(:bow_spring).distance() <= 7.0
  }

  most_pressing(world).words()
}

fn most_pressing(world: World) -> Hint {
  if news(world) is some(remark) { return remark }
  if world.is_moored() { return :settle }
  side = world.berth().side
  if world.fenders.side != side { return :hang_fenders(side) }
  if world.boat.speed() > speed_limit(world.boat) {
    return if world.boat.speed_ahead() < 0.0 { :go_ahead } else { :go_astern }
  }

  has_line_ashore = Line.all.any(line => world.state(line) is :in_hand(_) | :fast(_))
  if not has_line_ashore { return approaching(world) }
  if world.berth().holds(world.boat) { return tying_up(world) }
  warping_in(lie_of(world), need_of(world, :bow_spring))
}

fn news(world: World) -> Hint? {
  // A contact is news as it begins, and again whenever its grade worsens.
  knock = world.contacts.all
    .filter(contact => contact.severity() != :kiss)
    .max_by(contact => (contact.graded_tick, Int(contact.severity())))
  if knock is some(contact) and world.tick - contact.graded_tick < news_ticks {
    return :knock(contact)
  }

  latest = try world.mishaps.last()
  if world.tick - latest.tick < news_ticks { :mishap(latest) } else { none }
}

fn speed_limit(boat: Boat) -> F64 {
  (knots_at_berth + knots_per_meter * berth.distance_off(boat)) * knot
}

fn approaching(world: World) -> Hint {
  can_throw = world.berth().required.any(line => world.lead(line).is_in_range())
  if can_throw { :pass_a_line } else { :approach }
}

// What a line needs next. These go from the most pressing to the least.
type Need = easing | making_fast | hauling_in | throwing | closing_the_gap | nothing

fn need_of(world: World, line: Line) -> Need {
  match world.state(line) {
    :fast(_) => if world.is_too_slack(line) { :easing } else { :nothing }
    :in_hand(_) => if world.is_too_slack(line) { :hauling_in } else { :making_fast }
    else => if world.lead(line).is_in_range() { :throwing } else { :closing_the_gap }
  }
}

// In the box, he speaks of the required line whose need is most pressing. Of equals, that's the one
// nearest the bow.
fn tying_up(world: World) -> Hint {
  line = world.berth().required.min_by(it => (Int(need_of(world, it)), Int(it)))
    else return all_fast(world)
  match need_of(world, line) {
    :easing => :ease(line)
    :making_fast => :make_fast(line)
    :hauling_in => :haul_in(line)
    :throwing => :get_ashore(line)
    :closing_the_gap => close_the_gap(world, line)
    :nothing => all_fast(world)
  }
}

fn all_fast(world: World) -> Hint {
  if world.helm.throttle != 0 { :go_to_neutral } else { :lie_still }
}

fn close_the_gap(world: World, line: Line) -> Hint {
  :nudge(line, if world.lead(line).span().dot(world.boat.heading) < 0.0 { :astern } else { :ahead })
}

// How she lies along the quay.
type Lie = wrong_way_round | short | past | level

fn lie_of(world: World) -> Lie {
  facing = world.berth().side.facing()
  if world.boat.heading.x * facing <= 0.0 { return :wrong_way_round }
  ahead = world.boat.position.x * facing
  if ahead < -room_to_spare { :short } else if ahead > room_to_spare { :past } else { :level }
}

// Outside the box, she's brought level with it first, and then sprung in.
table warping_in(lie: Lie, bow_spring: Need) -> Hint {
  :wrong_way_round | _                         => :turn_round
  :short           | _                         => :short_of_box
  :past            | _                         => :past_box
  :level           | :easing or :nothing       => :motor_on_spring
  :level           | :hauling_in               => :haul_in(:bow_spring)
  :level           | :making_fast or :throwing => :use_the_spring
  :level           | :closing_the_gap          => :spring_wont_reach
}
