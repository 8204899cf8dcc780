// What's worth going over after an attempt. All of it comes from the tape.
import ./approaches { Fix, Miss }
import ./contacts { Contact }
import ./recording { Recording, Tape }
import ./timeline { Timeline }
import ./units { ticks_per_second }
import ./world { LineMishap, Outcome, World }

// An ending has no outcome if the attempt was given up.
pub type Event = contact(Contact) | miss(Miss) | mishap(LineMishap) | ending(Outcome?)

// An instant at which the debrief stops the picture.
pub data Freeze { tick: Int, event: Event }

pub type Tone = fine | slip | damage

pub fn Event.tone(self) -> Tone {
  match self {
    :contact(contact) if contact.severity() == :kiss => :fine
    :contact(contact) if contact.severity() == :bump => :slip
    :contact(_) => :damage
    :mishap(trouble) if trouble.mishap == :parted => :damage
    :mishap(_) | :miss(_) => :slip
    :ending(outcome) => if outcome == :complete { :fine } else { :slip }
  }
}

pub type Debrief {
  pub readonly replay: Recording,
  pub readonly timeline: Timeline,
  pub readonly track: List<Fix>,
  // These are in order of time, and the last is the ending.
  pub readonly freezes: List<Freeze>,
}

pub fn Debrief.new(tape: Tape) -> Debrief {
  claim identical(result.replay, tape.replay())

  replay = tape.replay()
  timeline = Timeline(replay)
  track = timeline.samples()
    .map(then => Fix { tick: then.tick, boat: then.boat, throttle: then.helm.throttle })
  freezes = find_freezes(replay.world, timeline, track)
  Debrief { replay, timeline, track, freezes }
}

fn find_freezes(end: World, timeline: Timeline, track: [Fix]) -> List<Freeze> {
  var freezes = end.contacts.all.map(contact => Freeze {
    tick: hardest_tick(contact, timeline),
    event: :contact(contact),
  })

  for miss in approaches.misses(track, end.lesson.setup().weather) {
    freezes.push(Freeze { tick: miss.tick, event: :miss(miss) })
  }

  // One tick earlier, the line is still there to be seen.
  for mishap in end.mishaps {
    freezes.push(Freeze { tick: mishap.tick - 1, event: :mishap(mishap) })
  }

  freezes.push(Freeze { tick: end.tick, event: :ending(end.outcome()) })
  freezes.sorted_by(freeze => freeze.tick)
}

// A contact begins with next to no force, so it's frozen at the hardest point of its first second.
fn hardest_tick(contact: Contact, timeline: Timeline) -> Int {
  var hardest = contact.tick, most = 0.0
  for then in timeline.between(contact.tick, min(contact.tick + ticks_per_second, timeline.end)) {
    load = load_on(contact, then)
    if load > most { (hardest, most) = (then.tick, load) }
  }

  hardest
}

fn load_on(contact: Contact, then: World) -> F64 {
  then.touches()
    .filter(touch => touch.obstacle == contact.obstacle and touch.surface == contact.surface)
    .filter(touch => touch.part() == contact.part)
    .sum(touch => touch.force(then.boat).push.length())
}

pub type Stars = Int where 0 <= it <= 3

// One star is for mooring her, the second for doing no damage, and the third for no slips at all.
pub fn Debrief.stars(self) -> Stars {
  claim (result > 0) == (@replay.world.outcome() == :complete)

  if @replay.world.outcome() != :complete { return 0 }
  if @freezes.any(freeze => freeze.event.tone() == :damage) { return 1 }
  if @freezes.any(freeze => freeze.event.tone() == :slip) { 2 } else { 3 }
}
