// How each lesson is laid out.
import ./berth { Berth }
import ./compass { toward }
import ./harbor { Neighbor }
import ./setup { Setup, under_way, usual_start }
import ./units { knot }
import ./vector { Vector }
import ./weather { Weather, full_gustiness }

pub type Lesson = first_landing | wrong_side | blown_on | ferry_glide | blown_off | homecoming

const setups: List<Setup> = Lesson.all.map(lay_out)

pub fn Lesson.setup(self) -> read Setup { setups[Int(self)] }
pub fn Lesson.next(self) -> Lesson? { Lesson.all.get(Int(self) + 1) }

fn lay_out(lesson: Lesson) -> Setup {
  match lesson {
    :first_landing => Setup {
      berth: Berth { side: :port, required: [:bow, :stern] },
      start: usual_start(:port),
      neighbors: [Neighbor("Gannet", 22.0, 1.0)],
    }
    :wrong_side => Setup {
      berth: Berth { side: :starboard, required: [:bow, :stern] },
      start: usual_start(:starboard),
      neighbors: [Neighbor("Puffin", -18.0, -1.0)],
    }
    :blown_on => Setup {
      berth: Berth { side: :port, required: [:bow, :stern] },
      start: under_way(Vector(-27.0, 10.0), course: 90.0, knots: 1.5),
      weather: Weather { wind: toward(0.0) * 10.0 * knot, gustiness: 0.1 },
      neighbors: [Neighbor("Puffin", -15.0, 1.0), Neighbor("Gannet", 15.0, -1.0)],
    }
    :ferry_glide => Setup {
      berth: Berth { side: :starboard, required: [:bow, :stern_spring, :stern] },
      start: under_way(Vector(17.0, 12.0), course: 270.0, knots: 0.8),
      weather: Weather { current: toward(90.0) * 1.2 * knot },
      neighbors: [Neighbor("Kittiwake", -14.0, -1.0), Neighbor("Puffin", 14.0, -1.0)],
    }
    :blown_off => Setup {
      berth: Berth { side: :port, required: [:bow, :bow_spring, :stern] },
      start: under_way(Vector(-22.0, 16.0), course: 70.0, knots: 1.5),
      weather: Weather { wind: toward(180.0) * 13.0 * knot, gustiness: 0.1 },
      neighbors: [Neighbor("Gannet", 19.0, 1.0)],
    }
    :homecoming => Setup {
      berth: Berth { side: :starboard, required: [:bow, :bow_spring, :stern_spring, :stern] },
      start: under_way(Vector(16.0, 15.0), course: 278.0, knots: 1.2),
      weather: Weather {
        wind: toward(160.0) * 13.0 * knot,
        gustiness: full_gustiness,
        current: toward(90.0) * 0.6 * knot,
      },
      neighbors: [
        Neighbor("Gannet", -26.0, 1.0), Neighbor("Kittiwake", -14.0, -1.0),
        Neighbor("Puffin", 14.0, -1.0),
      ],
    }
  }
}
