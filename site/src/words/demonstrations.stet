// The skipper's own run at each lesson. These are only timed orders, sailed by the same rules as
// anybody's, so a change to the boat's handling may call for new times.
import ../rules/lessons { Lesson }
import ../rules/lines { Line, Work }
import ../rules/recording { Recording, Tape }
import ../rules/units { ticks_per_second }
import ../rules/world { Order }

data Step { tick: Int, words: Text, orders: List<Order> }

pub fn tape(lesson: Lesson) -> Tape {
  var run = Recording(:lesson(lesson))
  for step in scripts[Int(lesson)] {
    while run.world.tick < step.tick and not run.is_over() { run.tick() }
    for order in step.orders { run.give(order) }
  }

  while not run.is_over() { run.tick() }
  run.tape
}

pub fn commentary(lesson: Lesson, tick: Int) -> Text {
  scripts[Int(lesson)].last_where(step => step.tick <= tick)?.words else ""
}

// These are in the order of the lessons.
const scripts = [first_landing, wrong_side, blown_on, ferry_glide, blown_off, homecoming]

const first_landing: List<Step> = [
  at(0, "Fenders to port, and slow ahead at a shallow angle.", [:fenders(:port), :throttle(1)]),
  at(19.5, "Neutral. She carries her way for a long time.", [:throttle(0)]),
  at(29, "Slow astern. Watch the propeller walk the stern in.", [:throttle(-1)]),
  at(36, "Neutral, and pass the lines.", neutral + on([:bow, :stern], :pass)),
  at(42.5, "Make them fast. I never touched the wheel.", on([:bow, :stern], :make_fast)),
]

const wrong_side: List<Step> = [
  at(0, "Fenders to starboard, and aim at the berth.", [
    :fenders(:starboard), :throttle(1), :wheel(1),
  ]),
  at(6, "Midships. That's the angle.", [:wheel(0)]),
  at(14.5, "Neutral, early. The less speed, the less astern I'll need.", [:throttle(0)]),
  at(32.5, "Hard to port with a nudge ahead, to swing the stern in.", [:wheel(-3), :throttle(1)]),
  at(36.5, "Now astern. The kick only stops the swing.", [:wheel(0), :throttle(-1)]),
  at(43, "Neutral, and pass the lines.", neutral + on([:bow, :stern], :pass)),
  at(53.5, "Make them fast.", on([:bow, :stern], :make_fast)),
]

const blown_on: List<Step> = [
  at(0, "Fenders to port. A little starboard wheel holds the bow up.", [
    :fenders(:port), :throttle(1), :wheel(1),
  ]),
  at(3, "Midships. I'm staying well outside the other boats.", [:wheel(0)]),
  at(13.5, "Neutral. As she slows, the bow starts to blow down.", [:throttle(0)]),
  at(36, "Astern, to stop level with the berth. The kick straightens her.", [:throttle(-1)]),
  at(40, "Neutral. The wind does the rest.", [:throttle(0)]),
  at(68, "Pass the lines.", on([:bow, :stern], :pass)),
  at(73.5, "Make them fast.", on([:bow, :stern], :make_fast)),
]

const ferry_glide: List<Step> = [
  at(0, "Fenders to starboard, and slow ahead into the stream.", [
    :fenders(:starboard), :throttle(1),
  ]),
  at(23, "Nearly level with the berth. Turn the bow toward the quay.", [:wheel(2)]),
  at(31, "Midships and neutral. The current slides her sideways.", [:wheel(0), :throttle(0)]),
  at(44, "Ahead with the wheel to port, to straighten up.", [:wheel(-3), :throttle(1)]),
  at(53, "Neutral, and the bow line first.", [:wheel(0), :throttle(0), :line(:bow, :pass)]),
  at(
    60,
    "Make it fast, and pass the others.",
    on([:bow], :make_fast) + on([:stern_spring, :stern], :pass),
  ),
  at(63.5, "All fast.", on([:stern_spring, :stern], :make_fast)),
]

const blown_off: List<Step> = [
  at(0, "Fenders to port. Come in steeply, holding the bow up to the wind.", [
    :fenders(:port), :throttle(1), :wheel(-1),
  ]),
  at(21.5, "Midships and neutral. The wind is my brake.", [:wheel(0), :throttle(0)]),
  at(28.5, "Astern to stop her, and pass the bow spring.", [
    :throttle(-1), :line(:bow_spring, :pass),
  ]),
  at(33, "That's her headway gone. Stand by to make the spring fast.", []),
  at(36.5, "Spring fast. Steer away from the quay, slow ahead, and watch her swing.", [
    :line(:bow_spring, :make_fast), :wheel(3), :throttle(1),
  ]),
  at(54.5, "She's pinned to the quay. Now pass the other lines.", on([:bow, :stern], :pass)),
  at(59.5, "Make them fast.", on([:bow, :stern], :make_fast)),
  at(62.5, "And only now, neutral.", [:wheel(0), :throttle(0)]),
]

const homecoming: List<Step> = [
  at(0, "Fenders to starboard. Keep the bow up into the wind.", [
    :fenders(:starboard), :throttle(1), :wheel(1),
  ]),
  at(25, "Midships and neutral. The wind and the tide slow her.", [:wheel(0), :throttle(0)]),
  at(36.5, "A touch astern, and pass the bow spring.", [:throttle(-1), :line(:bow_spring, :pass)]),
  at(39.5, "Spring fast. Wheel to port, and motor gently against it.", [
    :line(:bow_spring, :make_fast), :wheel(-2), :throttle(1),
  ]),
  at(59, "She's alongside. Pass the other three.", on([:bow, :stern_spring, :stern], :pass)),
  at(69, "Make them fast.", on([:bow, :stern_spring, :stern], :make_fast)),
  at(72, "Neutral. Somebody put the kettle on.", [:wheel(0), :throttle(0)]),
]

const neutral: List<Order> = [:throttle(0)]

fn at(seconds: F64, words: Str, orders: [Order]) -> Step {
  Step { tick: (seconds * ticks_per_second).to_int_clamped(), words, orders }
}

fn on(chosen: [Line], work: Work) -> List<Order> { chosen.map(line => Order.line(line, work)) }
