// A tape that has been sailed through once, so that any instant of it can be found quickly.
import ./recording { Recording, Tape }
import ./units { ticks_per_second }
import ./world { World }

const ticks_per_snapshot = ticks_per_second / 2

// A place on a tape: `done` of its orders have been given, and `ticks` have passed since.
data Playhead { world: World, done: Int = 0, ticks: Int = 0 }

pub type Timeline { pub readonly tape: Tape, pub readonly end: Int, snapshots: List<Playhead> }
  claim @end == @tape.length() and @snapshots.size == @end / ticks_per_snapshot + 1
  claim every index, snapshot in @snapshots { snapshot.is_at(@tape, index * ticks_per_snapshot) }

// This takes a recording, since a bare tape might go on after its ending.
pub fn Timeline.new(run: Recording) -> Timeline {
  claim identical(result.tape, run.tape) and result.end == run.world.tick

  end = run.world.tick
  var playhead = Playhead { world: World(run.tape.exercise) }, snapshots = List<Playhead>()
  for taken in 0..end / ticks_per_snapshot + 1 {
    playhead.run_to(taken * ticks_per_snapshot, run.tape)
    snapshots.push(playhead)
  }

  Timeline { tape: run.tape, end, snapshots }
}

// The world at this tick, after any orders that were given in it.
pub fn Timeline.at(self, tick: Int) -> World {
  claim identical(result, @tape.world_at(tick)) and result.tick == tick

  @between(tick, tick)[0]
}

// The world at every tick from `first` to `last`, with both of those.
pub fn Timeline.between(self, first: Int, last: Int) -> List<World> {
  require 0 <= first <= last <= @end

  claim result.size == last - first + 1
  claim every index, then in result {
    identical(then, @tape.world_at(first + index)) and then.tick == first + index
  }

  var playhead = copy @snapshots[first / ticks_per_snapshot], worlds = List<World>()
  for tick in first..last + 1 {
    // The snapshot is the last one that isn't past `first`, so the playhead never has to go back.
    invariant playhead.is_on(@tape) and playhead.world.tick <= tick

    playhead.run_to(tick, @tape)
    worlds.push(playhead.world)
  }

  worlds
}

// The world every half second.
pub fn Timeline.samples(self) -> List<World> {
  claim result.size == @end / ticks_per_snapshot + 1
  claim every index, then in result {
    then.tick == index * ticks_per_snapshot and identical(then, @tape.world_at(then.tick))
  }

  @snapshots.map(snapshot => snapshot.world)
}

fn Playhead.run_to(edit self, tick: Int, tape: Tape) {
  proved require @is_on(tape) and @world.tick <= tick

  claim @is_at(tape, tick)

  loop {
    invariant @is_on(tape) and @world.tick <= tick

    if tape.entries.get(@done) is some(entry) and entry.wait == @ticks {
      @world = @world.after_order(entry.order)
      (@done, @ticks) = (@done + 1, 0)
    } else if @world.tick < tick {
      @world = @world.after_tick()
      @ticks += 1
    } else {
      proof recording.between_orders(tape, @done, @ticks)
      return
    }
  }
}

spec fn Playhead.is_on(self, tape: Tape) -> Bool {
  0 <= @done <= tape.entries.size
    and 0 <= @ticks
    and (@done == tape.entries.size or @ticks <= tape.wait_after(@done))
    and @world.tick == recording.elapsed(tape.entries[..@done]) + @ticks
    and identical(@world, tape.world_after(@done, @ticks))
}

spec fn Playhead.is_at(self, tape: Tape, tick: Int) -> Bool {
  @is_on(tape) and @world.tick == tick and identical(@world, tape.world_at(tick))
}
