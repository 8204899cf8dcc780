import ../rules/contacts
import ../rules/helm { Notch }
import ../rules/lessons { Lesson }
import ../rules/lines { Work }
import ../rules/timeline { Timeline }
import ../rules/world { Order }
import ../samples { after_ticks, tape_of }
import ./demonstrations
import ./names

// Gives each group of orders, and then waits for its number of seconds.
fn sail(take world: World, steps: [(List<Order>, Int)]) -> World {
  for (orders, seconds) in steps {
    for order in orders { world = world.after_order(order) }
    world = after_ticks(world, seconds * ticks_per_second)
  }

  world
}

test "the skipper never calls the skipper's own approach too fast" {
  run = Timeline(demonstrations.tape(each(Lesson.all)).replay())
  expect not run.samples().any(then => hint(then).starts_with("That's too fast"))
}

test "charging at the berth is too fast" {
  charging = sail(World(:lesson(:first_landing)), [([:fenders(:port), :throttle(2)], 14)])
  expect hint(charging).starts_with("That's too fast")
}

test "somebody whose spring is too short is told to ease it, and that works" {
  arriving = Timeline(demonstrations.tape(:first_landing).replay()).at(23 * ticks_per_second)
  held = sail(arriving, [
    ([:throttle(-2), :line(:bow_spring, :pass)], 4),
    ([:throttle(0)], 20),
    ([:line(:bow_spring, :make_fast), :throttle(1), :wheel(1)], 30),
  ])
  expect hint(held).starts_with("She's short of the box")

  var eased = sail(held, [([:line(:bow_spring, :ease), :wheel(0)], 0)])
  while hint(eased) == hint(held) and eased.outcome() is none { eased = eased.after_tick() }
  pinned = sail(eased, [([:line(:bow_spring, :make_fast), :wheel(2)], 30)])
  expect hint(pinned) == "Get the bow line ashore."
}

test "the way to slow her follows her motion, whatever the throttle says" {
  charging = sail(World(:lesson(:first_landing)), [([:fenders(:port), :throttle(1)], 22)])
  backing = sail(charging, [([], 3), ([:throttle(0)], 7), ([:throttle(-2)], 12)])
  order = Order.throttle(each(-3, 0, 3))
  expect hint(charging.after_order(order)) == "That's too fast. Go astern to slow her."
  expect hint(backing.after_order(order)) == "That's too fast astern. Go ahead to slow her."
}

fn hint_after(run: Str) -> Text { hint(tape_of(run).replay().world) }

test "with a line ashore, a boat that's too fast isn't told to go faster still" {
  // She's coming in at 2 knots, short of the box, and then backing at 1.6 knots, past it.
  expect hint_after("first_landing.0p0e850d39v41") == "That's too fast. Go astern to slow her."
  expect hint_after("blown_on.0p0e0l120k620d750c160d241j879r0b0D220s0E40")
    == "That's too fast astern. Go ahead to slow her."
}

// Lets her sail on, and checks the hint at every tick against what has happened to the grades.
fn check_remarks(take world: World, steps: [(Notch, Notch)]) {
  var remarks = List<Text>(), until = 0
  for (throttle, wheel) in steps {
    world = world.after_order(:throttle(throttle)).after_order(:wheel(wheel))
    for _ in 0..5 * ticks_per_second {
      grades = world.contacts.all.map(contact => contact.severity())
      world = world.after_tick()
      var worsened = List<contacts.Contact>()
      for index, contact in world.contacts.all {
        if contact.severity() != (grades.get(index) else :kiss) { worsened.push(contact) }
      }

      if worsened.map(it => Int(it.severity())).max() is some(worst) {
        remarks = worsened.filter(it => Int(it.severity()) == worst).map(names.contact)
        until = world.tick + 3 * ticks_per_second
      }

      (said, rest) = hint(world).cut_text(". We'll look at that")
      expect if world.tick < until { remarks.has(said) } else { rest is none }
    }
  }
}

test "however she's handled, the skipper remarks for three seconds on each grade that worsens" (
  has_fenders: Bool,
  bursts: [(Notch, Notch); 4],
) {
  var tape = demonstrations.tape(:first_landing).up_to(39 * ticks_per_second)
  tape.entries.retain(entry => has_fenders or entry.order is not :fenders(_))
  check_remarks(tape.replay().world, bursts)
}

test "a scrape is remarked on as it begins, and again as it becomes a crash" {
  run = "first_landing.26p0e765d180j237c215d0r0D102g174u4s0E"

  // Gannet's corner is closing at 1.7 knots, with 708 kg and then with 1,369 kg.
  expect hint_after("{run}220") == "Scraped Gannet. We'll look at that in the debrief."
  expect hint_after("{run}221") == "Crashed into Gannet. We'll look at that in the debrief."
}

// This is 0 for a line that isn't ashore.
fn slack_in(world: World, line: Line) -> F64 {
  if world.state(line) is :in_hand(length) | :fast(length) {
    length - world.lead(line).distance()
  } else {
    0.0
  }
}

fn check_advice_on_lines(world: World) {
  said = hint(world).lower_ascii()
  for line in Line.all {
    (name, is_slack) = (line.label.lower_ascii(), slack_in(world, line) > 1.0)
    if said.contains("make the {name} fast") { expect not is_slack }
    if said.contains("haul in the {name}") { expect is_slack and world.state(line) is :in_hand(_) }
  }

  if news(world) is not none or not world.berth().holds(world.boat) { return }
  to_ease = world.berth().required
    .first_where(line => world.state(line) is :fast(_) and slack_in(world, line) > 1.0)
  expect said.starts_with("ease") == (to_ease is not none)
  if to_ease is some(line) { expect said.contains(line.label.lower_ascii()) }
}

// All four lines were made fast as they landed, and the wind is putting her into the box.
const blown_in = tape_of("blown_on.0p0e0l120k420d900c160d280r0v0z0D41s0w0A0E1279")

test "whatever is done with the lines, the skipper has a slack one eased, and never made fast" (
  delay: u8,
  steps: List<(Line, Work, u8)>,
) {
  var world = blown_in.up_to(2200 + 3 * Size(delay)).replay().world
  check_advice_on_lines(world)
  for (line, work, ticks) in steps {
    world = world.after_order(:line(line, work))
    world = after_ticks(world, ticks % 64)
    check_advice_on_lines(world)
  }
}

test "outside the box, a bow spring that's too slack is hauled in before it's made fast" {
  var world = blown_in.up_to(2500).replay().world.after_order(:line(:bow_spring, :ease))
  expect hint(world) == "Let the crew haul in the bow spring."
  expect hint(sail(world, [([], 2)])).ends_with("make the bow spring fast.")
}

// Only her bow line is ashore, in hand, and the wind is taking her out of the box.
const blowing_out = "blown_off.0p0e0j860k0d280c0r320d"

test "outside the box, he only has the bow spring made fast while it will reach" {
  expect hint_after("{blowing_out}500")
    == "The crew haul her in while a line is in hand. If they can't, make the bow spring fast."
  expect hint_after("{blowing_out}700")
    == "The crew haul her in while a line is in hand. The bow spring won't reach from here."
}

// This reads his words, so that it also covers a hint which the claims don't name.
fn check_advice_on_throws(world: World) {
  said = hint(world).lower_ascii()
  aboard = Line.all.filter(line => world.state(line) is not (:in_hand(_) | :fast(_)))
  for line in aboard.filter(it => said.contains(it.label.lower_ascii())) {
    if said.ends_with("coil it and try again.") {
      expect world.state(line) is :coiling(_)
    } else {
      expect said.contains("won't reach") == (world.lead(line).distance() > 7.0)
    }
  }

  if not said.starts_with("get the") and not said.contains("until its number") { return }
  wanted = aboard.filter(line => world.berth().required.has(line))
  if wanted.first_where(line => world.lead(line).distance() <= 7.0) is some(line) {
    expect said == "get the {line.label.lower_ascii()} ashore."
  } else {
    lead = world.lead(wanted[0])
    is_astern = world.boat.aboard(lead.bollard).x < world.boat.aboard(lead.cleat).x
    way = if is_astern { "astern" } else { "ahead" }
    expect said.starts_with("the {wanted[0].label.lower_ascii()} won't reach. nudge {way} until")
  }
}

test "whatever is done with a line ashore, he asks for the first throw that reaches, and no other" (
  steps: [(Order, u8); 4],
) {
  set_time_limit(120s)
  start = each("ferry_glide.0q0e880m360k0d560h0e340k0d0r260s200", "{blowing_out}500")
  var world = tape_of(start).replay().world
  for (order, tenths) in steps {
    world = world.after_order(order)
    world = after_ticks(world, 4 * Int(tenths % 64))
    check_advice_on_throws(world)
  }
}

// She's level with the berth, pointing east or west. In the box itself, a bollard that lies astern
// seems always to be within a throw, so this asks for the words directly.
test "he has her nudged toward the bollard, whichever side she lies to" {
  moored = demonstrations.tape(each(Lesson.first_landing, Lesson.wrong_side)).replay().world
  expect Line.all.map(line => close_the_gap(moored, line).words()) == [
    "The bow line won't reach. Nudge ahead until its number is green.",
    "The bow spring won't reach. Nudge astern until its number is green.",
    "The stern spring won't reach. Nudge ahead until its number is green.",
    "The stern line won't reach. Nudge astern until its number is green.",
  ]
}
