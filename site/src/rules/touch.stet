// Where the boat presses on something solid, and how hard that pushes back.
import ./boat { Boat }
import ./force { Force, Source }
import ./hull { Fenders, Part }
import ./shape { Overlap, Shape }
import ./vector { Vector }

pub data Obstacle { name: Text, shape: Shape }

// `stiffness` is in newtons for each meter of squeeze.
pub table Surface | stiffness: F64 | damping: F64 | friction: F64 {
  fender          | 18_000.0       | 4.0          | 0.15
  hull            | 140_000.0      | 1.2          | 0.3
}

pub fn Surface.source(self, part: Part) -> Source {
  if self == :fender { :fender(part) } else { :impact(part) }
}

// Friction fades below this sliding speed, so that it doesn't flip from tick to tick.
const sliding_speed = 0.25

// `at` is on the chart, and `spot` is the same place as seen from aboard. Both are kept, since a
// spot that's taken to the chart and back can be rounded into the next part of the hull.
pub data Touch { obstacle: Text, surface: Surface, at: Vector, spot: Vector, overlap: Overlap }

pub fn Touch.part(self) -> Part { hull.part_at(@spot) }

pub fn Obstacle.touches(self, boat: Boat, fenders: Fenders) -> List<Touch> {
  claim every touch in result { @explains(touch, boat, fenders) }

  // None is left out, once she's within reach.
  claim if @shape.overlap(boat.position, radius: hull.reach) is not none {
    result.size
      == fenders.spots()
          .count(spot => @shape.overlap(boat.on_chart(spot), radius: fenders.radius()) is not none)
        + hull.outline.corners.count(spot => @shape.overlap(boat.on_chart(spot)) is not none)
        + @shape.corners.count(corner => hull.outline.overlap(boat.aboard(corner)) is not none)
  }

  if @shape.overlap(boat.position, radius: hull.reach) is none { return [] }

  var found = List<Touch>()
  for spot in fenders.spots() {
    center = boat.on_chart(spot)
    overlap = @shape.overlap(center, radius: fenders.radius()) else continue
    at = center - overlap.outward * fenders.radius()
    found.push(Touch { obstacle: @name, surface: :fender, at, spot: boat.aboard(at), overlap })
  }

  for spot in hull.outline.corners {
    at = boat.on_chart(spot)
    overlap = @shape.overlap(at) else continue
    found.push(Touch { obstacle: @name, surface: :hull, at, spot, overlap })
  }

  // A sharp corner can also poke into her side, between two of her own corners.
  for at in @shape.corners {
    spot = boat.aboard(at)
    inside = hull.outline.overlap(spot) else continue
    overlap = Overlap { ..inside, outward: -inside.outward.turned(boat.heading) }
    found.push(Touch { obstacle: @name, surface: :hull, at, spot, overlap })
  }

  found
}

// A touch is a fender that overlaps the obstacle, a corner of hers that's inside it, or a corner of
// the obstacle's that's inside her.
pub spec fn Obstacle.explains(self, touch: Touch, boat: Boat, fenders: Fenders) -> Bool {
  touch.obstacle == @name and match touch.surface {
    :fender => any spot in fenders.spots() {
      identical(@shape.overlap(boat.on_chart(spot), radius: fenders.radius()), some(touch.overlap))
    }
    :hull => (any spot in hull.outline.corners {
      identical(touch.spot, spot) and @shape.overlap(boat.on_chart(spot)) is not none
    })
      or (any corner in @shape.corners {
        identical(touch.spot, boat.aboard(corner)) and hull.outline.overlap(touch.spot) is not none
      })
  }
}

// This is negative while that part of her is moving away.
pub fn Touch.closing_speed(self, boat: Boat) -> F64 { -boat.velocity_at(@at).dot(@overlap.outward) }

pub fn Touch.force(self, boat: Boat) -> Force {
  spring = @overlap.depth * @surface.stiffness
  pressure = max(spring * (1.0 + @surface.damping * @closing_speed(boat)), 0.0)
  along = @overlap.outward.quarter_turn()
  sliding = (boat.velocity_at(@at).dot(along) / sliding_speed).clamp(-1.0, 1.0)
  Force {
    source: @surface.source(@part()),
    at: @at,
    push: (@overlap.outward - along * (sliding * @surface.friction)) * pressure,
  }
}

pub fn all_touches(obstacles: [Obstacle], boat: Boat, fenders: Fenders) -> List<Touch> {
  claim every touch in result {
    any obstacle in obstacles { obstacle.explains(touch, boat, fenders) }
  }

  obstacles.flat_map(obstacle => obstacle.touches(boat, fenders))
}
