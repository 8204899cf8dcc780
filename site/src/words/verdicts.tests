import test_tabs { css }
import ../helpers { advice_on, choose_moment, open_run, text_of }
import ../rules/berth
import ../rules/boat { Side }
import ../rules/day { Current, Day, Stream }
import ../rules/debrief { Debrief }
import ../rules/exercise { Exercise }
import ../rules/helm { Notch }
import ../rules/lessons { Lesson }
import ../rules/recording { Recording }
import ../rules/units { knot, tick_seconds, ticks_per_second }
import ../rules/vector { Vector }
import ../samples { contact_of, debrief_of, sail_for, tape_of }
import ./demonstrations

fn excuse(side: Side?, spot: Vector) -> Text {
  on_contact(contact_of(:hull, 0.1, spot: spot), Fenders { side, ticks_out: 80 })
}

test "the advice on a scrape says why the fenders didn't help" {
  port_bow = Vector(3.8, -1.0)
  expect excuse(none, port_bow).contains("stowed")
  expect excuse(:starboard, port_bow).contains("other side")
  expect excuse(:port, port_bow).contains("don't cover her ends")
  expect excuse(:port, Vector(0.5, -1.7)).contains("couldn't keep that off")
}

test "an attempt that's given up lists what was left" {
  expect advice(:ending(none), Timeline(Recording(:lesson(:ferry_glide))))
    == "Still to do: get her into the box starboard side to, make 3 lines fast, lie still for five seconds."
}

test "lines to shorten come after lines to make fast" {
  // Only the bow line is passed, and she's left in gear.
  tape = tape_of("blown_on.0p0e0l120k420d900c160d280r41s1279e0")
  expect advice(:ending(none), Timeline(tape.replay()))
    == "Still to do: make 1 line fast, shorten 1 line, go to neutral, lie still for five seconds."
}

// The first point of her track after a miss at which she has lost 4 m.
fn where_lost(report: Debrief, frozen: World) -> Vector {
  closest = (frozen.boat.position - berth.center).length()
  lost = report.track.first_where(
    fix => fix.tick > frozen.tick and (fix.boat.position - berth.center).length() >= closest + 4.0
  )
  lost?.boat.position else panic("she never lost it")
}

// Sails as the skipper does for so many seconds, and then leaves the throttle at `notch`.
fn check_advice_on_misses(lesson: Lesson, seconds: Size, notch: Notch) {
  var run = demonstrations.tape(lesson).up_to(seconds * ticks_per_second).replay()
  run.give(:throttle(notch))
  sail_for(edit run, 30 * ticks_per_second)

  report = Debrief(run.tape)
  for freeze in report.freezes.filter(it => it.event is :miss(_)) {
    frozen = report.timeline.at(freeze.tick)
    said = advice(freeze.event, report.timeline)
    shown = names.knots(frozen.boat.speed())

    // This is measured from where she was a tick before.
    knots =
      -frozen.boat.aboard(report.timeline.at(freeze.tick - 1).boat.position).x / tick_seconds / knot
    ahead = frozen.boat.aboard(where_lost(report, frozen)).x
    expect said.contains("Go astern") == (knots > 0.8 and ahead >= 1.0)
    expect said.contains("Come out of astern")
      == (knots < -0.8 and frozen.helm.throttle < 0 and ahead <= -1.0)
    expect said.contains("making {shown}") or said.starts_with("This was her closest")
  }
}

test "after any mistimed throttle, the advice on a miss follows the way that she was going" (
  lesson: Lesson,
  delay: u8,
  notch: Notch,
) {
  check_advice_on_misses(lesson, 20 + delay % 20, notch)
}

test "backing down the stream isn't running on past" {
  check_advice_on_misses(:ferry_glide, 35, -1)
}

// What's said of each of the run's moments that has this title.
fn advice_in(run: Recording, wanted: Str) -> List<Text> {
  report = Debrief(run.tape)
  report.freezes
    .filter(freeze => title(freeze.event) == wanted)
    .map(freeze => advice(freeze.event, report.timeline))
}

test "whenever a line is thrown in passing, only one that wasn't green is told to wait" (
  line: lines.Line,
  delay: u8,
) {
  var run = Recording(:lesson(:first_landing))
  run.give(:throttle(2))
  sail_for(edit run, 700 + 2 * Int(delay))
  was_green = run.world.lead(line).is_in_range()
  run.give(:line(line, :pass))
  sail_for(edit run, 2 * ticks_per_second)
  for said in advice_in(run, "{line.label} fell short") {
    expect said.contains("Wait for green") == not was_green
  }
}

// With no fenders, the skipper's first landing scrapes in this tick.
const scraping_tick = 1635

test "whenever the fenders are hung, a scrape is put down to how they were as it began" {
  var tape = demonstrations.tape(:first_landing)
  tape.entries.retain(entry => entry.order is not :fenders(_))
  early = each(-10..=2)
  var run = tape.up_to(scraping_tick - early).replay()
  run.give(:fenders(:port))
  sail_for(edit run, ticks_per_second)
  said = advice_in(run, "Scraped the quay")[0]
  expect said.contains(if early > 0 { "still going out" } else { "were stowed" })
}

test "a contact that gets worse is put down to how the fenders were at its worst" {
  tape = tape_of("first_landing.26p0e765d180j237c215d0r0D102g174u4s0E297")
  ramming = tape.replay().world.contacts.all[2]

  // They're taken in once she's scraping along Gannet, and before she rams her.
  var run = tape.up_to(ramming.tick).replay()
  run.give(:fenders(none))
  sail_for(edit run, ramming.worst_tick - ramming.tick)
  expect advice_in(run, "Crashed into Gannet")
    == ["Bare hull, at 3.3 kn. The fenders were stowed, so hang them before you come in."]
}

// Whether the first figure that's quoted reads as more than the limit.
fn reads_as_over(said: Str, limit: F64) -> Bool {
  figure = said.words().list().filter_map(word => word.to_float())[0]
  if said.contains("just over") { figure == limit } else { figure > limit }
}

test "a bump's speed always reads as more than half a knot" {
  for hundredths in 51..=119 {
    bump = contact_of(:fender, F64(hundredths) / 100.0 * knot)
    expect reads_as_over(on_contact(bump, Fenders {}), 0.5)
  }
}

test "a throw from out of range always reads as more than seven meters" {
  var run = Recording(:lesson(:first_landing))
  run.give(:fenders(:port))
  run.give(:throttle(2))

  // Her stern passes out of range at the first of these ticks.
  sail_for(edit run, each(877..890))
  run.give(:line(:stern, :pass))
  sail_for(edit run, ticks_per_second)
  expect reads_as_over(advice_in(run, "Stern line fell short")[0], 7.0)
}

// The time of the run's one miss, the wind's and the current's kilograms there, and the advice.
fn miss_in(run: Str) -> (Text, List<Int>, Text) {
  report = debrief_of(run)
  [freeze] = report.freezes.filter(it => it.event is :miss(_)) else panic("there isn't just one")
  kilograms = report.timeline.at(freeze.tick)
    .forces()
    .filter(force => force.source is :wind | :current)
    .map(force => names.kilograms(force.push.length()))
  (names.clock(freeze.tick), kilograms, advice(freeze.event, report.timeline))
}

test "when she drifts with both the wind and the current, the stronger is blamed" {
  (time, [wind, current], said) =
    miss_in("day-port-W2-E10-open.0p0e200d900c300d1200") else panic("a force is missing")
  expect time == "0:42" and wind <= 1 and current == 17
  expect said
    == "This was her closest, and then the current took her. Get the stern line fast sooner."
  expect miss_in("day-port-W20-E1-open.0p0e200d700c600d1200")
    == (
      "0:39",
      [55, 7],
      "This was her closest, and then the wind took her. Get a line fast, and motor on it.",
    )
}

fn line_named_for(side: Side, to: Stream) -> Text {
  setup = Exercise.forecast(Day { side, current: Current { tenths: 5, to } }).setup()
  said = on_miss(Miss { tick: 0, distance: 1.0, speed: 0.1, cause: :swept_away }, setup)
  said.replace("This was her closest, and then the current took her. ", "")
}

test line_named_for {
  :port, :east      => "Get the stern line fast sooner."
  :port, :west      => "Get the bow line fast sooner."
  :starboard, :east => "Get the bow line fast sooner."
  :starboard, :west => "Get the stern line fast sooner."
}

// She's backed through the berth and left in neutral, in a wind and a current from ahead.
test "whatever the weather, it's only blamed if it could have carried her from where she's frozen" (
  wind: u8,
  current: u8,
  backing: u8,
) {
  set_time_limit(120s)
  (knots, tenths) = (wind % 12, current % 12)
  air = if knots == 0 { "calm" } else { "E{knots}" }
  water = if tenths == 0 { "slack" } else { "W{tenths}" }
  link = "day-port-{air}-{water}-open.0p0e1000d280b{400 - Int(backing)}d900"
  report = debrief_of(link)
  for freeze in report.freezes.filter(it => it.event is :miss(_)) {
    frozen = report.timeline.at(freeze.tick)
    said = advice(freeze.event, report.timeline)

    // Both go west, which is toward negative x.
    pushing = -frozen.forces().filter(it => it.source == :wind).sum(it => it.push.x) / 9.81
    outrunning = -frozen.boat.velocity.x / knot - F64(tenths) / 10.0
    if said.contains("the wind took her") { expect pushing >= 3.0 }
    if said.contains("the current took her") { expect outrunning <= 0.5 }
  }
}

// The rest are whole runs, as the debrief shows them.

test "a kiss and a good ending each get a word of praise" with test_tabs {
  tab = open_run("first_landing.0p0e800d400c200d0r0D280s0E800")
  tab.click(css(".freezes time", text: "0:32"))
  expect text_of(tab, ".skipper") == "A touch at 0.3 kn. That's what fenders are for."
  choose_moment(tab, "All fast")
  expect text_of(tab, ".time, .skipper")
    == "0:47 | In the box, in neutral and made fast. That's a boat alongside."
}

test "a crash on a fender, a parted line and leaving the harbor each have their advice"
    with test_tabs {
  (run, moment, said) = each(
    (
      "first_landing.0p0g800",
      "Crashed into the quay",
      "0:14 | No fender is made for 1.8 kn. Take the way off her much sooner.",
    ),
    (
      "first_landing.0p0e761d202c388d0r0D228a234s0E107",
      "Bow line parted",
      "0:45 | A rope isn't a brake. Slow her first, and take up the strain gently.",
    ),
    (
      "ferry_glide.0g1600",
      "Left the harbor",
      "0:30 | The berth is back there. Next time, slow down and turn sooner.",
    ),
  )
  tab = open_run(run)
  choose_moment(tab, moment)
  expect text_of(tab, ".time, .skipper") == said
}

test "somebody who threw on green isn't told to wait for green" with test_tabs {
  run = "first_landing.0p0f860D80"
  tab = open_run(run)
  tab.type("Time in the replay", "860")
  expect tab.texts(css(".bollard-tag.in-range text")).has("4")
  expect advice_on("Stern line fell short", run)
    == "It was green for the throw, but she drew out of range while it flew. Slow her first."
}

test "fenders that were hung after a scrape were stowed for it" with test_tabs {
  expect advice_on("Scraped the quay", "first_landing.0e780d380c280d0r0D198p20")
    == "Bare hull, at 0.2 kn. The fenders were stowed, so hang them before you come in."
}

test "a bump that only just counts doesn't read as a kiss" with test_tabs {
  expect advice_on("Bumped the quay", "first_landing.0p0e799d380c311d0r0D220s0E301")
    == "The fender took it, at just over 0.5 kn. Aim for half a knot or less."
}

test "a throw that's only just too long doesn't read as in range" with test_tabs {
  expect advice_on("Stern line fell short", "first_landing.0p0f877D80")
    == "The bollard was just over 7.0 m away, and a throw carries 7 m. Wait for green."
}
