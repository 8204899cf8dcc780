// The brief's third rule: replaying the recorded controls gives the identical list of contacts.
import ./lessons { Lesson }
import ./world { Order, World, time_limit }

// An order, and how many ticks passed between the one before and this one.
pub data Entry { wait: Size, order: Order }

// All that's kept of an attempt. `last_wait` is how long it went on after its last order.
pub data Tape { lesson: Lesson, entries: List<Entry> = [], last_wait: Size = 0 }

// An attempt as it's being sailed. The page can only change the world through this.
pub type Recording { pub readonly tape: Tape, pub readonly world: World }
  claim identical(@world, waited(ordered(@tape.lesson, @tape.entries), @tape.last_wait))
  // No order and no tick comes after an ending.
  claim every done, entry in @tape.entries {
    goes_on(ordered(@tape.lesson, @tape.entries[..done]), entry.wait + 1)
  }
  claim goes_on(ordered(@tape.lesson, @tape.entries), @tape.last_wait)
  claim @tape.last_wait <= @world.tick <= time_limit

pub proof fn replay_gives_identical_contacts(recording: Recording) {
  claim identical(recording.tape.replay().world, recording.world)
  claim identical(recording.tape.replay().world.contacts.all, recording.world.contacts.all)
  claim identical(recording.tape.replay().tape, recording.tape)
}

pub fn Recording.new(lesson: Lesson) -> Recording {
  claim identical(result.tape, Tape { lesson })

  Recording { tape: Tape { lesson }, world: World(lesson) }
}

// Once the attempt has ended, neither orders nor time change it.
pub fn Recording.give(edit self, order: Order) {
  claim identical(@world, if old @is_over() { old @world } else { (old @world).after_order(order) })

  if @is_over() { return }
  @world = @world.after_order(order)
  @tape.entries.push(Entry { wait: @tape.last_wait, order })
  @tape.last_wait = 0
}

pub fn Recording.tick(edit self) {
  claim identical(@world, if old @is_over() { old @world } else { (old @world).after_tick() })

  if @is_over() { return }
  @world = @world.after_tick()
  @tape.last_wait += 1
}

pub fn Recording.is_over(self) -> Bool { @world.outcome() is not none }

// Sails the attempt again, from nothing but its controls. A link can be edited to go on after its
// ending, and that part is dropped.
pub fn Tape.replay(self) -> Recording {
  claim @starts_with(result.tape)
  claim result.is_over() or identical(result.tape, self)

  var run = Recording(@lesson)
  for done, entry in @entries {
    invariant run.tape.lesson == @lesson and run.tape.last_wait == 0
    invariant identical(run.tape.entries, @entries[..done])

    run.wait(entry.wait)
    if run.is_over() { return run }
    run.give(entry.order)
  }

  run.wait(@last_wait)
  run
}

// How long she sails on after this many of the orders.
pub spec fn Tape.wait_after(self, done: Int) -> Int { @entries.get(done)?.wait else @last_wait }

pub spec fn Tape.starts_with(self, part: Tape) -> Bool {
  part.lesson == @lesson
    and part.entries.size <= @entries.size
    and identical(part.entries, @entries[..part.entries.size])
    and part.last_wait <= @wait_after(part.entries.size)
}

// The attempt as it stood at this tick, after any orders that were given in it.
pub fn Tape.up_to(self, tick: Size) -> Tape {
  var kept = Tape { lesson: @lesson }, left = tick
  for entry in @entries {
    if entry.wait > left { return Tape { ..kept, last_wait: left } }
    kept.entries.push(entry)
    left -= entry.wait
  }

  Tape { ..kept, last_wait: min(left, @last_wait) }
}

fn Recording.wait(edit self, ticks: Size) {
  claim identical(@tape, Tape { ..old @tape, last_wait: @tape.last_wait })
  claim @tape.last_wait <= old @tape.last_wait + ticks
  claim @is_over() or @tape.last_wait == old @tape.last_wait + ticks

  for done in 0..ticks {
    invariant identical(@tape, Tape { ..old @tape, last_wait: @tape.last_wait })
    invariant @tape.last_wait == old @tape.last_wait + done

    if @is_over() { return }
    @tick()
  }
}

// Whether she can be left for this many ticks, with no ending before any of them.
spec fn goes_on(start: World, ticks: Int) -> Bool {
  every done in 0..ticks { waited(start, done).outcome() is none }
}

spec fn waited(start: World, ticks: Int) -> World {
  if ticks <= 0 { start } else { waited(start, ticks - 1).after_tick() }
}

// The world just after the last of these orders.
spec fn ordered(lesson: Lesson, entries: [Entry]) -> World {
  last = entries.last() else return World(lesson)
  waited(ordered(lesson, entries[..entries.size - 1]), last.wait).after_order(last.order)
}
