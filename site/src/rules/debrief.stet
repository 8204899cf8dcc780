// What's worth going over after an attempt. All of it comes from the tape.
import ./approaches { Fix, Miss }
import ./contacts { Contact }
import ./recording { Recording, Tape }
import ./timeline { Timeline }
import ./units { ticks_per_second }
import ./world { LineMishap, Outcome, World }

// An ending has no outcome if the attempt was given up.
pub type Event = contact(Contact) | miss(Miss) | mishap(LineMishap) | ending(Outcome?)

// An instant at which the debrief stops the picture.
pub data Freeze { tick: Int, event: Event }

pub type Tone = fine | slip | damage

pub fn Event.tone(self) -> Tone {
  match self {
    :contact(contact) if contact.severity() == :kiss => :fine
    :contact(contact) if contact.severity() == :bump => :slip
    :contact(_) => :damage
    :mishap(trouble) if trouble.mishap == :parted => :damage
    :mishap(_) | :miss(_) => :slip
    :ending(outcome) => if outcome == :complete { :fine } else { :slip }
  }
}

pub type Debrief {
  pub readonly replay: Recording,
  pub readonly timeline: Timeline,
  pub readonly track: List<Fix>,
  // These are in order of time, and the last is the ending.
  pub readonly freezes: List<Freeze>,
}
  claim identical(@timeline.tape, @replay.tape) and @timeline.end == @replay.world.tick
  // The track is where she really was, every half second.
  claim @track.size == @replay.world.tick / 20 + 1
  claim every index, fix in @track {
    then = @replay.tape.world_at(index * 20)
    fix.tick == index * 20 and identical(fix.boat, then.boat) and fix.throttle == then.helm.throttle
  }
  // No event is left out, repeated or made up.
  claim is_permutation(@freezes.map(freeze => freeze.event), all_events(@replay.world, @track))
  claim every later in 1..@freezes.size { @freezes[later - 1].tick <= @freezes[later].tick }
  claim every freeze in @freezes { is_time_to_freeze(freeze.tick, freeze.event, @replay.tape) }

spec fn is_time_to_freeze(tick: Int, event: Event, tape: Tape) -> Bool {
  match event {
    :contact(contact) => is_hardest(tick, contact, tape)
    :miss(miss) => tick == miss.tick
    :mishap(mishap) => tick == mishap.tick - 1
    :ending(_) => tick == tape.length()
  }
}

spec fn is_hardest(tick: Int, contact: Contact, tape: Tape) -> Bool {
  last = min(contact.worst_tick + ticks_per_second, tape.length())
  contact.worst_tick <= tick <= last and every other in contact.worst_tick..=last {
    load = load_on(contact, tape.world_at(other))
    not (load > 0.0 and load > load_on(contact, tape.world_at(tick)))
  }
}

spec fn all_events(end: World, track: [Fix]) -> [Event] {
  end.contacts.all.map(contact => Event.contact(contact))
    + approaches.misses(track, end.setup.weather).map(miss => Event.miss(miss))
    + end.mishaps.map(mishap => Event.mishap(mishap))
    + [Event.ending(end.outcome())]
}

pub fn Debrief.new(tape: Tape) -> Debrief {
  claim identical(result.replay, tape.replay())

  replay = tape.replay()
  timeline = Timeline(replay)
  track = timeline.samples()
    .map(then => Fix { tick: then.tick, boat: then.boat, throttle: then.helm.throttle })
  freezes = find_freezes(replay.world, timeline, track)
  Debrief { replay, timeline, track, freezes }
}

fn find_freezes(end: World, timeline: Timeline, track: [Fix]) -> List<Freeze> {
  claim is_permutation(result.map(freeze => freeze.event), all_events(end, track))
  claim every later in 1..result.size { result[later - 1].tick <= result[later].tick }
  claim every freeze in result { is_time_to_freeze(freeze.tick, freeze.event, timeline.tape) }

  events = end.contacts.all.map(contact => Event.contact(contact))
    + approaches.misses(track, end.setup.weather).map(miss => Event.miss(miss))
    + end.mishaps.map(mishap => Event.mishap(mishap))
    + [Event.ending(end.outcome())]
  freezes = events.map(event => Freeze { tick: freezing_tick(event, timeline), event })
  prove identical(freezes.map(freeze => freeze.event), events)
  prove every freeze in freezes { is_time_to_freeze(freeze.tick, freeze.event, timeline.tape) }
  freezes.sorted_by(freeze => freeze.tick)
}

fn freezing_tick(event: Event, timeline: Timeline) -> Int {
  claim is_time_to_freeze(result, event, timeline.tape)

  match event {
    :contact(contact) => hardest_tick(contact, timeline)
    :miss(miss) => miss.tick
    // One tick earlier, the line is still there to be seen.
    :mishap(mishap) => mishap.tick - 1
    :ending(_) => timeline.end
  }
}

// The force takes a moment to build, so a contact is frozen at the hardest point of the second that
// begins at its worst instant.
fn hardest_tick(contact: Contact, timeline: Timeline) -> Int {
  claim is_hardest(result, contact, timeline.tape)

  var hardest = contact.worst_tick, most = 0.0
  last = min(contact.worst_tick + ticks_per_second, timeline.end)
  for done, then in timeline.between(contact.worst_tick, last) {
    invariant contact.worst_tick <= hardest <= last and most >= 0.0
    invariant most == 0.0 or most == load_on(contact, timeline.tape.world_at(hardest))
    invariant every tick in contact.worst_tick..contact.worst_tick + done {
      not (load_on(contact, timeline.tape.world_at(tick)) > most)
    }

    load = load_on(contact, then)
    if load > most { (hardest, most) = (then.tick, load) }
  }

  hardest
}

fn load_on(contact: Contact, then: World) -> F64 {
  then.touches()
    .filter(touch => touch.obstacle == contact.obstacle and touch.surface == contact.surface)
    .filter(touch => touch.part() == contact.part)
    .sum(touch => touch.force(then.boat).push.length())
}

pub type Stars = Int where 0 <= it <= 3

// One star is for mooring her, the second for doing no damage, and the third for no slips at all.
pub fn Debrief.stars(self) -> Stars {
  claim (result > 0) == (@replay.world.outcome() == :complete)
  claim (result >= 2) == (result > 0 and is_undamaged(@replay.world))
  claim (result == 3) == (result > 0 and is_faultless(@replay.world, @track))

  // The freezes are the run's events in another order, so they have the same tones.
  spec events = all_events(@replay.world, @track)
  spec frozen = @freezes.map(freeze => freeze.event)
  proof permutation_all(frozen, events, event => event.tone() != :damage)
  proof tones_follow_the_run(@replay.world, @track)

  if @replay.world.outcome() != :complete { return 0 }
  if @freezes.any(freeze => freeze.event.tone() == :damage) { return 1 }
  if @freezes.any(freeze => freeze.event.tone() == :slip) { 2 } else { 3 }
}

spec fn is_undamaged(end: World) -> Bool {
  end.contacts.all.all(contact => contact.severity() is :kiss | :bump)
    and end.mishaps.all(trouble => trouble.mishap != :parted)
}

spec fn is_faultless(end: World, track: [Fix]) -> Bool {
  end.contacts.all.all(contact => contact.severity() == :kiss)
    and end.mishaps.is_empty()
    and approaches.misses(track, end.setup.weather).is_empty()
}

proof fn tones_follow_the_run(end: World, track: [Fix]) {
  claim all_events(end, track).all(event => event.tone() != :damage) == is_undamaged(end)
  claim all_events(end, track).all(event => event.tone() == :fine)
    == (is_faultless(end, track) and end.outcome() == :complete)

  events = all_events(end, track)
  misses = approaches.misses(track, end.setup.weather)
  prove every i, contact in end.contacts.all { identical(events[i], Event.contact(contact)) }
  prove every i, miss in misses {
    identical(events[end.contacts.all.size + i], Event.miss(miss))
  }

  prove every i, mishap in end.mishaps {
    identical(events[end.contacts.all.size + misses.size + i], Event.mishap(mishap))
  }

  prove identical(events[events.size - 1], Event.ending(end.outcome()))
}
