// The brief's third rule: replaying the recorded controls gives the identical list of contacts.
import ./exercise { Exercise }
import ./units { ticks_per_second }
import ./world { Order, World, time_limit }

// An order, and how many ticks passed between the one before and this one.
pub data Entry { wait: Size, order: Order }

// All that's kept of an attempt. `last_wait` is how long it went on after its last order.
pub data Tape { exercise: Exercise, entries: List<Entry> = [], last_wait: Size = 0 }

// An attempt as it's being sailed. The page can only change the world through this.
pub type Recording { pub readonly tape: Tape, pub readonly world: World }
  claim identical(@world, waited(ordered(@tape.exercise, @tape.entries), @tape.last_wait))
  // No order and no tick comes after an ending.
  claim every done, entry in @tape.entries {
    goes_on(ordered(@tape.exercise, @tape.entries[..done]), entry.wait + 1)
  }
  claim goes_on(ordered(@tape.exercise, @tape.entries), @tape.last_wait)
  claim @world.tick == @tape.length() and @world.tick <= time_limit
  // Every instant is in the lesson or the day that the tape names.
  claim @world.exercise == @tape.exercise
  claim every tick in 0..@world.tick { @tape.world_at(tick).exercise == @tape.exercise }
  // The world's count of ticks moored is true of what was really sailed.
  claim 0 <= @world.moored_ticks <= @world.tick
  claim every tick in @world.tick - @world.moored_ticks + 1..@world.tick {
    @tape.world_at(tick).is_moored()
  }
  claim @world.moored_ticks == 0 or @world.is_moored()

pub proof fn replay_gives_identical_contacts(recording: Recording) {
  claim identical(recording.tape.replay().world, recording.world)
  claim identical(recording.tape.replay().world.contacts.all, recording.world.contacts.all)
  claim identical(recording.tape.replay().tape, recording.tape)
}

// `give` and `tick` leave the earlier instants alone, so `world_at` is what was seen at the helm.
pub proof fn tape_ends_with_the_present(recording: Recording) {
  claim identical(recording.tape.world_at(recording.world.tick), recording.world)
}

pub proof fn retake_starts_as_it_was_sailed(recording: Recording, tick: Size) {
  require tick <= recording.world.tick

  claim identical(recording.tape.up_to(tick).replay().world, recording.tape.world_at(tick))

  cut = recording.tape.up_to(tick)
  between_orders(recording.tape, cut.entries.size, cut.last_wait)
}

// The helm, the debrief and a retake only ever see these instants.
pub proof fn conditions_never_change(recording: Recording, tick: Size) {
  require tick <= recording.world.tick

  spec then = recording.tape.world_at(tick)
  claim then.exercise == recording.tape.exercise
  claim identical(then.setup.value, recording.tape.exercise.setup())
}

// The brief's second rule, with no counter in it.
pub proof fn complete_only_after_five_seconds_moored(recording: Recording) {
  require recording.world.outcome() == :complete

  spec end = recording.world.tick
  claim end >= 5 * ticks_per_second
  claim every tick in end - 5 * ticks_per_second + 1..=end {
    recording.tape.world_at(tick).is_moored()
  }
}

pub fn Recording.new(exercise: Exercise) -> Recording {
  claim identical(result.tape, Tape { exercise })

  Recording { tape: Tape { exercise }, world: World(exercise) }
}

// Once the attempt has ended, neither orders nor time change it.
pub fn Recording.give(edit self, order: Order) {
  claim identical(@world, if old @is_over() { old @world } else { (old @world).after_order(order) })
  claim @tape.exercise == old @tape.exercise
  claim every tick in 0..old @world.tick {
    identical(@tape.world_at(tick), (old @tape).world_at(tick))
  }

  if @is_over() { return }
  @world = @world.after_order(order)
  @tape.entries.push(Entry { wait: @tape.last_wait, order })
  @tape.last_wait = 0
}

pub fn Recording.tick(edit self) {
  claim identical(@world, if old @is_over() { old @world } else { (old @world).after_tick() })
  claim identical(@tape, Tape { ..old @tape, last_wait: @tape.last_wait })

  if @is_over() { return }
  @world = @world.after_tick()
  @tape.last_wait += 1
}

pub fn Recording.is_over(self) -> Bool { @world.outcome() is not none }

// Sails the attempt again, from nothing but its controls. A link can be edited to go on after its
// ending, and that part is dropped.
pub fn Tape.replay(self) -> Recording {
  claim @starts_with(result.tape)
  claim result.is_over() or identical(result.tape, self)

  var run = Recording(@exercise)
  for done, entry in @entries {
    invariant run.tape.exercise == @exercise and run.tape.last_wait == 0
    invariant identical(run.tape.entries, @entries[..done])

    run.wait(entry.wait)
    if run.is_over() { return run }
    run.give(entry.order)
  }

  run.wait(@last_wait)
  run
}

// How long she sails on after this many of the orders.
pub spec fn Tape.wait_after(self, done: Int) -> Int { @entries.get(done)?.wait else @last_wait }

pub spec fn Tape.starts_with(self, part: Tape) -> Bool {
  part.exercise == @exercise
    and part.entries.size <= @entries.size
    and identical(part.entries, @entries[..part.entries.size])
    and part.last_wait <= @wait_after(part.entries.size)
}

// The attempt as it stood at this tick, after any orders that were given in it.
pub fn Tape.up_to(self, tick: Size) -> Tape {
  claim @starts_with(result) and result.length() == min(tick, @length())
  claim result.entries.size == @entries.size or result.last_wait < @wait_after(result.entries.size)

  var kept = Tape { exercise: @exercise }, left = tick
  for entry in @entries {
    if entry.wait > left { return Tape { ..kept, last_wait: left } }
    kept.entries.push(entry)
    left -= entry.wait
  }

  Tape { ..kept, last_wait: min(left, @last_wait) }
}

fn Recording.wait(edit self, ticks: Size) {
  claim identical(@tape, Tape { ..old @tape, last_wait: @tape.last_wait })
  claim @tape.last_wait <= old @tape.last_wait + ticks
  claim @is_over() or @tape.last_wait == old @tape.last_wait + ticks

  for done in 0..ticks {
    invariant @tape.last_wait == old @tape.last_wait + done

    if @is_over() { return }
    @tick()
  }
}

// Whether she can be left for this many ticks, with no ending before any of them.
spec fn goes_on(start: World, ticks: Int) -> Bool {
  every done in 0..ticks { waited(start, done).outcome() is none }
}

spec fn waited(start: World, ticks: Int) -> World {
  if ticks <= 0 { start } else { waited(start, ticks - 1).after_tick() }
}

// The world just after the last of these orders.
spec fn ordered(exercise: Exercise, entries: [Entry]) -> World {
  last = entries.last() else return World(exercise)
  waited(ordered(exercise, entries[..entries.size - 1]), last.wait).after_order(last.order)
}

// The tick in which the last of these orders was given.
pub spec fn elapsed(entries: [Entry]) -> Int { entries.sum(entry => entry.wait) }

pub spec fn Tape.length(self) -> Int { elapsed(@entries) + @last_wait }

// The world after this many of the orders, and then this many ticks.
pub spec fn Tape.world_after(self, done: Int, ticks: Int) -> World {
  require 0 <= done <= @entries.size

  waited(ordered(@exercise, @entries[..done]), ticks)
}

// The world at this tick, after any orders that were given in it.
pub spec fn Tape.world_at(self, tick: Int) -> World { sailed(@exercise, @entries, tick) }

spec fn sailed(exercise: Exercise, entries: [Entry], tick: Int) -> World {
  if entries.is_empty() or elapsed(entries) <= tick {
    return waited(ordered(exercise, entries), tick - elapsed(entries))
  }

  sailed(exercise, entries[..entries.size - 1], tick)
}

// Orders that are still to come make no difference to an instant.
pub proof fn between_orders(tape: Tape, done: Int, ticks: Int) {
  require 0 <= done <= tape.entries.size and ticks >= 0
  require done == tape.entries.size or ticks < tape.wait_after(done)

  claim identical(
    tape.world_at(elapsed(tape.entries[..done]) + ticks),
    tape.world_after(done, ticks),
  )

  tick = elapsed(tape.entries[..done]) + ticks
  prove every later in done..=tape.entries.size {
    identical(sailed(tape.exercise, tape.entries[..later], tick), tape.world_after(done, ticks))
  }
}
