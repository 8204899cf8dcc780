import ../samples { sail_for }
import ../words/demonstrations
import ./boat { Side }
import ./force { Source }
import ./helm { Notch }
import ./lessons { Lesson }
import ./recording { Entry }
import ./units { knot }
import ./world { Order }

// Each order comes after a wait, in seconds.
fn first_landing(orders: [(Size, Order)], last_wait: Size) -> Debrief {
  entries = orders.map(((seconds, order)) => Entry { wait: seconds * ticks_per_second, order })
  Debrief(Tape {
    exercise: :lesson(:first_landing),
    entries,
    last_wait: last_wait * ticks_per_second,
  })
}

test "an attempt that's given up at once has just its ending" {
  debrief = first_landing([], 0)
  expect debrief.freezes == [Freeze { tick: 0, event: :ending(none) }] and debrief.stars() == 0
}

test "every contact is frozen once, with its force well under way" {
  debrief = first_landing([(0, :throttle(2))], 30)
  all = debrief.replay.world.contacts.all
  expect all.size >= 2
  for contact in all {
    expect debrief.freezes.count(freeze => freeze.event == :contact(contact)) == 1
  }

  first = debrief.freezes.filter(freeze => freeze.event == :contact(all[0]))[0].tick
  frozen = debrief.timeline.at(first)
  expect load_on(all[0], frozen) > 2.0 * load_on(all[0], debrief.timeline.at(all[0].tick))
  expect debrief.freezes.is_sorted_by(freeze => freeze.tick)
}

test "a line that parts is frozen while it's still pulling" {
  orders: List<(Size, Order)> = [
    (0, :throttle(3)), (12, :line(:stern, :pass)), (1, :line(:stern, :make_fast)),
  ]
  debrief = first_landing(orders, 5)
  parting = debrief.freezes.first_where(freeze => freeze.event is :mishap(_)) else panic("it held")
  expect parting.event.tone() == :damage
  forces = debrief.timeline.at(parting.tick).forces()
  expect forces.any(force => force.source == :line(:stern) and force.push.length() > 8000.0)
}

test "a clean landing gets three stars, a slip costs one, and damage costs two" {
  var tape = demonstrations.tape(:first_landing)
  expect Debrief(tape).stars() == 3
  tape.entries.insert(0, Entry { wait: 0, order: :line(:bow, :pass) })
  expect Debrief(tape).stars() == 2

  tape = demonstrations.tape(:blown_on)
  tape.entries.retain(entry => entry.order is not :fenders(_))
  tape.last_wait += 10 * ticks_per_second
  expect Debrief(tape).stars() == 1
}

// The claims measure a contact by `load_on`, so this measures it by the forces that are drawn.
test "no tick of the second from a contact's worst has more force on that part than the frozen one" {
  debrief = first_landing([(0, :fenders(each(none, some(Side.port)))), (0, :throttle(2))], 30)
  for freeze in debrief.freezes {
    :contact(contact) = freeze.event else continue
    source: Source = if contact.surface == :fender {
      :fender(contact.part)
    } else {
      :impact(contact.part)
    }

    loads = debrief.timeline.between(contact.worst_tick, contact.worst_tick + 40).map(then => {
      then.forces().filter(force => force.source == source).sum(force => force.push.length())
    })

    expect loads.max() == loads[freeze.tick - contact.worst_tick]
  }
}

// The player stops at the last freeze if it finds no other.
test "the ending comes last, even if she's stopped in the very tick of a contact" {
  whole = first_landing([(0, :throttle(2))], 30).replay
  contact = whole.world.contacts.all[0]
  expect Debrief(whole.tape.up_to(contact.tick)).freezes.ends_with([
    Freeze { tick: contact.tick, event: :contact(contact) },
    Freeze { tick: contact.tick, event: :ending(none) },
  ])
}

test "a contact's load leaves out other obstacles, parts and surfaces" {
  debrief = first_landing([(0, :throttle(2))], 30)
  contact = debrief.replay.world.contacts.all[0]
  then = debrief.timeline.at(contact.tick)
  expect load_on(contact, then) > 0.0
  expect load_on(Contact { ..contact, obstacle: "Gannet" }, then) == 0.0
  expect load_on(Contact { ..contact, part: :stern }, then) == 0.0
  expect load_on(Contact { ..contact, surface: :fender }, then) == 0.0
}

test "a short throw is frozen in the last tick of its flight" {
  debrief = first_landing([(0, :line(:bow, :pass))], 2)
  expect debrief.freezes.map(freeze => freeze.tick) == [39, 80]
  expect debrief.timeline.at(39).state(:bow) == :flying(1)
}

// How fast the contact's part is closing on its obstacle, leaving out corners that slide past
// with less than a tonne.
fn plain_speed(contact: Contact, then: World) -> F64 {
  touches =
    then.touches().filter(it => it.obstacle == contact.obstacle and it.surface == contact.surface)
  gentle = touches.filter(it => it.closing_speed(then.boat) <= 0.5 * knot)
  var fastest = 0.0
  for touch in touches.filter(it => it.part() == contact.part) {
    if gentle.has(touch)
        or gentle.all(it => (it.spot - touch.spot).length() >= 0.3)
        or touch.force(then.boat).push.length() / 9.81 >= 1000.0 {
      fastest = max(fastest, touch.closing_speed(then.boat))
    }
  }

  fastest
}

// The skipper brings her alongside, and then somebody else has the helm.
fn rough_run(lesson: Lesson, has_fenders: Bool, bursts: [(Notch, Notch)]) -> Debrief {
  var tape = demonstrations.tape(lesson)
  tape.entries.retain(entry => has_fenders or entry.order is not :fenders(_))
  var run = tape.up_to(tape.replay().world.tick - 6 * ticks_per_second).replay()
  for (throttle, wheel) in bursts {
    run.give(:throttle(throttle))
    run.give(:wheel(wheel))
    sail_for(edit run, 5 * ticks_per_second)
  }

  Debrief(run.tape)
}

test "however she's handled, a contact has its greatest speed, and is frozen in the second after it" (
  lesson: Lesson,
  has_fenders: Bool,
  bursts: [(Notch, Notch); 3],
) {
  set_time_limit(120s)
  debrief = rough_run(lesson, has_fenders, bursts)
  for freeze in debrief.freezes {
    :contact(contact) = freeze.event else continue
    next = debrief.replay.world.contacts.all.first_where(
      it => it.tick > contact.tick
        and (it.obstacle, it.part, it.surface) == (contact.obstacle, contact.part, contact.surface)
    )
    last = next.map(it => it.tick - 1) else debrief.timeline.end
    speeds = debrief.timeline.between(contact.tick, last).map(then => plain_speed(contact, then))
    expect speeds.max() == contact.speed
    worst = contact.tick + (speeds.find(contact.speed) else panic("it never had that speed"))
    expect worst <= freeze.tick <= worst + ticks_per_second
  }
}
