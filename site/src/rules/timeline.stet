// A tape that has been sailed through once, so that any instant of it can be found quickly.
import ./recording { Recording }
import ./units { ticks_per_second }
import ./world { Order, World }

const ticks_per_snapshot = ticks_per_second / 2

data Cue { tick: Int, order: Order }
data Playhead { world: World, cues_done: Int = 0 }

pub type Timeline { pub readonly end: Int, cues: List<Cue>, snapshots: List<Playhead> }

// This takes a recording, since a bare tape might go on after its ending.
pub fn Timeline.new(run: Recording) -> Timeline {
  tape = run.tape
  var cues = List<Cue>(), tick = 0
  for entry in tape.entries {
    tick += entry.wait
    cues.push(Cue { tick, order: entry.order })
  }

  end = tick + tape.last_wait
  var playhead = Playhead { world: World(tape.lesson) }, snapshots = List<Playhead>()
  for stop in 0..=end by ticks_per_snapshot {
    playhead.run_to(stop, cues)
    snapshots.push(playhead)
  }

  Timeline { end, cues, snapshots }
}

// The world at this tick, after any orders that were given in it.
pub fn Timeline.at(self, tick: Int) -> World { @between(tick, tick)[0] }

// The world at every tick from `first` to `last`, with both of those.
pub fn Timeline.between(self, first: Int, last: Int) -> List<World> {
  require 0 <= first <= last <= @end

  var playhead = copy @snapshots[first / ticks_per_snapshot], worlds = List<World>()
  for tick in first..=last {
    playhead.run_to(tick, @cues)
    worlds.push(playhead.world)
  }

  worlds
}

// The world every half second.
pub fn Timeline.samples(self) -> List<World> { @snapshots.map(snapshot => snapshot.world) }

fn Playhead.run_to(edit self, tick: Int, cues: [Cue]) {
  loop {
    if cues.get(@cues_done) is some(cue) and cue.tick == @world.tick {
      @world = @world.after_order(cue.order)
      @cues_done += 1
    } else if @world.tick < tick {
      @world = @world.after_tick()
    } else {
      return
    }
  }
}
