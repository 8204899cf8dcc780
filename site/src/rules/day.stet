// The conditions that somebody sets for themselves. A calm, slack water and an open quay are each
// none, so that they have no direction or gusts, and there's just one way to write each day.
import random
import ./boat { Side }
import ./compass { Point }
import ./lines { Line }

pub const most_wind_knots = 20
pub const most_current_tenths = 15
pub const narrowest_gap = 16
pub const widest_gap = 30

// A current runs along the quay.
pub table Stream | point: Point {
  east           | :east
  west           | :west
}

pub type Knots = Int where 1 <= it <= most_wind_knots
pub type Tenths = Int where 1 <= it <= most_current_tenths
pub type Gap = Int where narrowest_gap <= it <= widest_gap

pub data Wind { knots: Knots, from: Point, is_gusting: Bool = false }
pub data Current { tenths: Tenths, to: Stream }

pub data Day { side: Side = :port, wind: Wind? = none, current: Current? = none, gap: Gap? = none }

// Each is 1 if any part of it goes toward the east, and -1 if toward the west.
fn Day.wind_eastward(self) -> F64 { F64(-(@wind?.from.easting else 0)) }
fn Day.current_eastward(self) -> F64 { F64(@current?.to.point.easting else 0) }

pub fn Day.is_gusting(self) -> Bool { @wind is some(wind) and wind.is_gusting }
pub fn Day.is_blown_off(self) -> Bool { @wind is some(wind) and wind.from.northing > 0 }
pub fn Day.is_blown_on(self) -> Bool { @wind is some(wind) and wind.from.northing < 0 }

pub fn Day.has_current_astern(self) -> Bool {
  claim result == (@current?.to == if @side == :port { :east } else { :west })

  @side.has_astern(@current_eastward())
}

pub fn Day.required(self) -> List<Line> {
  spec from_east = @wind?.from is some(:northeast | :east | :southeast) or @current?.to == :west
  spec from_west = @wind?.from is some(:northwest | :west | :southwest) or @current?.to == :east
  spec off_quay = @wind?.from is some(:northwest | :north | :northeast)
  claim result.has(:bow) and result.has(:stern)
  claim result.has(:stern_spring) == if @side == :port { from_east } else { from_west }
  claim result.has(:bow_spring) == (off_quay or if @side == :port { from_west } else { from_east })

  (wind, current) = (@wind_eastward(), @current_eastward())
  var lines: List<Line> = [:bow]
  if @side.has_astern(wind) or @side.has_astern(current) or @is_blown_off() {
    lines.push(:bow_spring)
  }

  if @side.has_ahead(wind) or @side.has_ahead(current) { lines.push(:stern_spring) }
  lines + [:stern]
}

// Any other day that isn't too hard, which the seed picks.
pub fn Day.surprise(self, seed: Int) -> Day {
  claim result != self
  claim if result.wind is some(wind) { wind.knots <= 15 }
  claim if result.current is some(current) { current.tenths <= 10 }
  claim not result.has_current_astern()

  var dice = random.new(seed)
  side = Side.all[dice.below(2)]
  (from, is_gusting) = (Point.all[dice.below(8)], dice.chance(0.5))
  wind = Knots.of(dice.between(0, 15)).map(knots => Wind { knots, from, is_gusting })
  tenths = Tenths.of(dice.between(0, 10))
  gap: Gap? = if dice.chance(0.25) { none } else { dice.between(narrowest_gap, widest_gap) }
  drawn = into_the_current(side, wind, tenths, gap)
  if drawn != self { drawn } else { into_the_current(side.other(), wind, tenths, gap) }
}

fn into_the_current(side: Side, wind: Wind?, tenths: Tenths?, gap: Gap?) -> Day {
  to: Stream = if side.facing() > 0.0 { :west } else { :east }
  Day { side, wind, current: tenths.map(it => Current { tenths: it, to }), gap }
}
