// The brief's third rule: replaying the recorded controls gives the identical list of contacts.
import ./lessons { Lesson }
import ./world { Order, World }

// An order, and how many ticks passed between the one before and this one.
pub data Entry { wait: Size, order: Order }

// All that's kept of an attempt. `last_wait` is how long it went on after its last order.
pub data Tape { lesson: Lesson, entries: List<Entry> = [], last_wait: Size = 0 }

// An attempt as it's being sailed. The page can only change the world through this.
pub type Recording { pub readonly tape: Tape, pub readonly world: World }
  claim identical(@world, waited(ordered(@tape.lesson, @tape.entries), @tape.last_wait))

pub proof fn replay_gives_identical_contacts(recording: Recording) {
  claim identical(recording.tape.replay().world, recording.world)
  claim identical(recording.tape.replay().world.contacts.all, recording.world.contacts.all)
}

pub fn Recording.new(lesson: Lesson) -> Recording { Tape { lesson }.replay() }

// Once the attempt has ended, neither orders nor time change it.
pub fn Recording.give(edit self, order: Order) {
  claim identical(@world, if old @is_over() { old @world } else { (old @world).after_order(order) })

  if @is_over() { return }
  @world = @world.after_order(order)
  @tape.entries.push(Entry { wait: @tape.last_wait, order })
  @tape.last_wait = 0
}

pub fn Recording.tick(edit self) {
  claim identical(@world, if old @is_over() { old @world } else { (old @world).after_tick() })

  if @is_over() { return }
  @world = @world.after_tick()
  @tape.last_wait += 1
}

pub fn Recording.is_over(self) -> Bool { @world.outcome() is not none }

// Sails the whole attempt again, from nothing but its controls.
pub fn Tape.replay(self) -> Recording {
  claim identical(result.tape, self)

  var now = World(@lesson)
  for done, entry in @entries {
    invariant identical(now, ordered(@lesson, @entries[..done]))

    now = wait(now, entry.wait).after_order(entry.order)
  }

  Recording { tape: self, world: wait(now, @last_wait) }
}

// The attempt as it stood at this tick, after any orders that were given in it.
pub fn Tape.up_to(self, tick: Size) -> Tape {
  var kept = Tape { lesson: @lesson }, left = tick
  for entry in @entries {
    if entry.wait > left { return Tape { ..kept, last_wait: left } }
    kept.entries.push(entry)
    left -= entry.wait
  }

  Tape { ..kept, last_wait: min(left, @last_wait) }
}

fn wait(take now: World, ticks: Size) -> World {
  claim identical(result, waited(old now, ticks))

  for done in 0..ticks {
    invariant identical(now, waited(old now, done))

    now = now.after_tick()
  }

  now
}

spec fn waited(start: World, ticks: Int) -> World {
  if ticks <= 0 { start } else { waited(start, ticks - 1).after_tick() }
}

// The world just after the last of these orders.
spec fn ordered(lesson: Lesson, entries: [Entry]) -> World {
  last = entries.last() else return World(lesson)
  waited(ordered(lesson, entries[..entries.size - 1]), last.wait).after_order(last.order)
}
