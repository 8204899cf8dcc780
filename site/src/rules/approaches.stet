// Finds the times that she came near the berth, and then lost it again.
import ./berth
import ./boat { Boat }
import ./force { Source }
import ./helm { Notch }
import ./units { kilogram, knot }
import ./vector { Vector }
import ./weather { Weather }

// An approach begins within this many meters of the berth, and is missed if she then loses
// `lost_ground`. The next can't begin until she has won back `regained_ground`.
const near = 8.0
const lost_ground = 4.0
const regained_ground = 2.0

// It's her own way that took her past if she was faster than this along her own length, and then
// got this many meters further in that direction.
const passing_speed = 0.8 * knot
const passing_distance = 1.0

// A wind that pushes her less than this didn't take her, and nor did a current that she's
// outrunning by more than this.
const least_push = 3.0 * kilogram
const most_outrunning = 0.5 * knot

// She drifted with a wind or a current if the cosine of the angle between them is over this, which
// is to within about 45°.
const least_alignment = 0.7

pub data Fix { tick: Int, boat: Boat, throttle: Notch = 0 }

fn Fix.distance(self) -> F64 { berth.distance_off(@boat) }

pub type Cause = overshot | backed_past | blown_away | swept_away | stood_off

// `tick` is when she was closest.
pub data Miss { tick: Int, distance: F64, speed: F64, cause: Cause }

type Stage = closing(nearest: Int) | away(furthest: F64)

pub fn misses(track: [Fix], weather: Weather) -> List<Miss> {
  claim never panics

  // Nobody is blamed for an approach that they didn't miss, and nobody who missed one gets off.
  claim every miss in result { happened(miss, track) }
  spec is_measured = track.all(fix => not fix.distance().is_nan())
  claim if is_measured and result.is_empty() { is_never_lost(track, track.size) }

  var found = List<Miss>(), stage = Stage.away(F64.infinity())
  for index, fix in track {
    invariant found.size <= index
    invariant if stage is :closing(nearest) { is_closest(track, nearest, index) }
    invariant every miss in found { happened(miss, track) }
    invariant if is_measured and found.is_empty() { is_never_lost(track, index) }
    invariant if is_measured and found.is_empty() and stage is :closing(nearest) {
      every earlier in 0..index { track[nearest].distance() <= track[earlier].distance() }
    }

    invariant if is_measured and found.is_empty() and stage is :away(furthest) {
      furthest == F64.infinity()
        and every earlier in 0..index { not (track[earlier].distance() <= 8.0) }
    }

    distance = fix.distance()
    stage = match stage {
      :away(furthest) if distance <= min(near, furthest - regained_ground) => :closing(index)
      :away(furthest) => :away(max(furthest, distance))
      :closing(nearest) if distance < track[nearest].distance() => :closing(index)
      :closing(nearest) if distance >= track[nearest].distance() + lost_ground => {
        found.push(explain(track[nearest..=index], weather))
        :away(distance)
      }
      :closing(nearest) => {
        // She hasn't lost 4 m from her closest point, so nor has she from any other.
        prove every fix_before in track[..index] {
          (least, other) = (track[nearest].distance(), fix_before.distance())
          if least <= other { least + 4.0 <= other + 4.0 }
        }

        stage
      }
    }
  }

  found
}

// She came within 8 m, was closest just where the miss says, and then lost 4 m, in the way that it
// says.
spec fn happened(miss: Miss, track: [Fix]) -> Bool {
  any lost in 0..track.size {
    any nearest in 0..lost {
      miss.tick == track[nearest].tick
        and miss.distance == track[nearest].distance()
        and is_closest(track, nearest, lost)
        and track[lost].distance() >= track[nearest].distance() + 4.0
        and is_borne_out(miss.cause, track[nearest], track[lost])
    }
  }
}

// She's never said to have run past, or backed past, unless she went that way.
spec fn is_borne_out(cause: Cause, closest: Fix, lost: Fix) -> Bool {
  (moved, bow) = (lost.boat.position - closest.boat.position, closest.boat.heading)
  match cause {
    :overshot => bow.x * moved.x + bow.y * moved.y >= 1.0
    :backed_past => bow.x * moved.x + bow.y * moved.y <= -1.0
    else => true
  }
}

spec fn is_closest(track: [Fix], nearest: Int, until: Int) -> Bool {
  0 <= nearest < until <= track.size
    and track[nearest].distance() <= 8.0
    and every later in nearest..until { not (track[later].distance() < track[nearest].distance()) }
}

spec fn is_never_lost(track: [Fix], until: Int) -> Bool {
  until <= track.size and every later in 0..until {
    every earlier in 0..later {
      distance = track[earlier].distance()
      not (distance <= 8.0 and track[later].distance() >= distance + 4.0)
    }
  }
}

// `retreat` runs from her closest point to where the approach was lost.
fn explain(retreat: [Fix], weather: Weather) -> Miss {
  proved require not retreat.is_empty()

  spec way = retreat[0].boat.velocity.dot(retreat[0].boat.heading)
  spec moved = retreat[retreat.size - 1].boat.position - retreat[0].boat.position
  spec gained = moved.dot(retreat[0].boat.heading)
  claim result.tick == retreat[0].tick and identical(result.distance, retreat[0].distance())
  claim is_borne_out(result.cause, retreat[0], retreat[retreat.size - 1])
  claim (result.cause == :overshot) == (way > 0.8 * knot and gained >= 1.0)
  claim (result.cause == :backed_past)
    == (way < -0.8 * knot and retreat[0].throttle < 0 and gained <= -1.0)

  // The weather only gets the blame if it could have carried her, and of the two, the stronger
  // does.
  spec could_be_wind =
    goes_with(moved, weather.wind) and retreat[0].push_downwind(weather) >= 3.0 * 9.81
  spec could_be_current = goes_with(moved, weather.current)
    and retreat[0].boat.velocity.dot(weather.current.unit()) - weather.current.length()
      <= 0.5 * knot
  spec is_current_stronger =
    retreat[0].force_of(:current, weather) > retreat[0].force_of(:wind, weather)
  claim if result.cause == :blown_away {
    could_be_wind and not (could_be_current and is_current_stronger)
  }

  claim if result.cause == :swept_away {
    could_be_current and (not could_be_wind or is_current_stronger)
  }

  // If one of them is ruled out, the other still gets the blame.
  spec is_mostly_neutral = retreat.count(fix => fix.throttle != 0) * 2 < retreat.size
  claim if result.cause == :stood_off {
    not (is_mostly_neutral and (could_be_wind or could_be_current))
  }

  closest = retreat[0]
  drift = retreat[retreat.size - 1].boat.position - closest.boat.position
  was_adrift = retreat.count(fix => fix.throttle != 0) * 2 < retreat.size
  weather_cause = if was_adrift { closest.weather_to_blame(drift, weather) } else { none }
  cause = closest.own_way(drift) else weather_cause else :stood_off
  Miss { tick: closest.tick, distance: closest.distance(), speed: closest.boat.speed(), cause }
}

// Whether her own way carried her past, from here. `drift` is how far she then went.
fn Fix.own_way(self, drift: Vector) -> Cause? {
  (headway, advance) = (@boat.speed_ahead(), drift.dot(@boat.heading))
  if headway > passing_speed and advance >= passing_distance { return :overshot }
  if headway < -passing_speed and advance <= -passing_distance and @throttle < 0 {
    return :backed_past
  }

  none
}

fn Fix.weather_to_blame(self, drift: Vector, weather: Weather) -> Cause? {
  was_blown = goes_with(drift, weather.wind) and @push_downwind(weather) >= least_push
  was_swept = goes_with(drift, weather.current) and @outrunning(weather.current) <= most_outrunning
  match (was_blown, was_swept) {
    (true, true) => @stronger_weather(weather)
    (true, false) => :blown_away
    (false, true) => :swept_away
    (false, false) => none
  }
}

// The wind wins a tie.
fn Fix.stronger_weather(self, weather: Weather) -> Cause {
  if @force_of(:current, weather) > @force_of(:wind, weather) { :swept_away } else { :blown_away }
}

fn Fix.force_of(self, source: Source, weather: Weather) -> F64 {
  weather.forces(@boat, @tick).filter(it => it.source == source).sum(it => it.push.length())
}

// How hard the wind is pushing her the way that it blows. This is negative if she's the faster.
fn Fix.push_downwind(self, weather: Weather) -> F64 {
  weather.forces(@boat, @tick)
    .filter(it => it.source == :wind)
    .sum(it => it.push.dot(weather.wind.unit()))
}

// How much faster than the current she's going its way.
fn Fix.outrunning(self, current: Vector) -> F64 {
  @boat.velocity.dot(current.unit()) - current.length()
}

fn goes_with(drift: Vector, flow: Vector) -> Bool {
  drift.unit().dot(flow.unit()) > least_alignment
}
