import ../rules/lessons { Lesson }
import ../rules/tape_text
import ../rules/timeline { Timeline }
import ../rules/world { Order }
import ./demonstrations

// Gives each group of orders, and then waits for its number of seconds.
fn sail(take world: World, steps: [(List<Order>, Int)]) -> World {
  for (orders, seconds) in steps {
    for order in orders { world = world.after_order(order) }
    for _ in 0..seconds * ticks_per_second { world = world.after_tick() }
  }

  world
}

test "the skipper never calls the skipper's own approach too fast" {
  run = Timeline(demonstrations.tape(each(Lesson.all)).replay())
  expect not run.samples().any(then => hint(then).starts_with("That's too fast"))
}

test "charging at the berth is too fast" {
  charging = sail(World(:first_landing), [([:fenders(:port), :throttle(2)], 14)])
  expect hint(charging).starts_with("That's too fast")
}

test "somebody whose spring is too short is told to ease it, and that works" {
  arriving = Timeline(demonstrations.tape(:first_landing).replay()).at(23 * ticks_per_second)
  held = sail(arriving, [
    ([:throttle(-2), :line(:bow_spring, :pass)], 4),
    ([:throttle(0)], 20),
    ([:line(:bow_spring, :make_fast), :throttle(1), :wheel(1)], 30),
  ])
  expect hint(held).starts_with("She's short of the box")

  var eased = sail(held, [([:line(:bow_spring, :ease), :wheel(0)], 0)])
  while hint(eased) == hint(held) and eased.outcome() is none { eased = eased.after_tick() }
  pinned = sail(eased, [([:line(:bow_spring, :make_fast), :wheel(2)], 30)])
  expect hint(pinned) == "Get the bow line ashore."
}

test "the way to slow her follows her motion, whatever the throttle says" {
  charging = sail(World(:first_landing), [([:fenders(:port), :throttle(1)], 22)])
  backing = sail(charging, [([], 3), ([:throttle(0)], 7), ([:throttle(-2)], 12)])
  order = Order.throttle(each(-3, 0, 3))
  expect hint(charging.after_order(order)) == "That's too fast. Go astern to slow her."
  expect hint(backing.after_order(order)) == "That's too fast astern. Go ahead to slow her."
}

fn hint_after(link: Str) -> Text {
  tape = tape_text.parse(link) else panic("it was refused")
  hint(tape.replay().world)
}

test "with a line ashore, a boat that's too fast isn't told to go faster still" {
  // She's coming in at 2 knots, short of the box, and then backing at 1.6 knots, past it.
  expect hint_after("first_landing.0p0e850d39v41") == "That's too fast. Go astern to slow her."
  expect hint_after("blown_on.0p0e0l120k620d750c160d241j879r0b0D220s0E40")
    == "That's too fast astern. Go ahead to slow her."
}
