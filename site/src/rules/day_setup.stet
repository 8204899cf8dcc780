// How a day that somebody has set is laid out.
import ./berth { Berth }
import ./compass { toward }
import ./day { Day, Gap }
import ./harbor { Neighbor }
import ./setup { Setup, usual_start }
import ./units { knot }
import ./weather { Gusts, Weather, full_gustiness }

const half_a_boat = 5.0

pub fn lay_out(day: Day, gusts: Gusts) -> Setup {
  claim result.berth.side == day.side and result.berth.required == day.required()

  Setup {
    berth: Berth { side: day.side, required: day.required() },
    start: usual_start(day.side),
    weather: Weather { ..weather_of(day), gusts },
    neighbors: if day.gap is some(gap) { either_side_of(gap) } else { [] },
  }
}

pub fn weather_of(day: Day) -> Weather {
  var weather = Weather {}
  if day.wind is some(wind) {
    weather.wind = toward(F64((wind.from.bearing + 180) % 360)) * F64(wind.knots) * knot
    if wind.is_gusting { weather.gustiness = full_gustiness }
  }

  if day.current is some(current) {
    knots = F64(current.tenths) / 10.0
    weather.current = toward(F64(current.to.point.bearing)) * knots * knot
  }

  weather
}

fn either_side_of(gap: Gap) -> List<Neighbor> {
  x = F64(gap) / 2.0 + half_a_boat
  [Neighbor("Kittiwake", -x, -1.0), Neighbor("Puffin", x, -1.0)]
}
