import test_tabs { BoundingBox, BrowserTab, css, wait }
import ../helpers { choose_moment, drawn_boat, is_within, numbers_in, open_run, take_helm, text_of }
import ../rules/vector { Vector }
import ../samples { debrief_of }
import ../words/names

test "going astern draws the engine's arrow aft and the prop walk's to port, from the propeller"
    with test_tabs {
  tab = take_helm("First landing")
  tab.click("Half astern")
  wait(2s)
  expect tab.count(css(".arrow")) == 0
  tab.click("Forces")
  expect tab.texts(css(".tag text"))[..2] == ["Engine 133 kg", "Prop walk 46 kg"]

  boat = drawn_boat(tab)
  propeller = Vector(boat.x, boat.y) - Vector.toward(boat.degrees.to_radians()) * 4.0
  for (name, turn) in [("Engine", 180.0), ("Prop walk", -90.0)] {
    drawn = numbers_in(tab, "[data-force='{name}']", "transform")
    expect (Vector(drawn[0], drawn[1]) - propeller).length() < 0.01
    expect drawn[2].is_near(boat.degrees + turn, 0.02)
  }

  // The square root of 1300, over 8, less the head.
  expect numbers_in(tab, "[data-force='Engine']", "d")[2] == 3.91
}

// Every button, instrument and caption that's near the chart.
const furniture = "header, .stage :is(button, input, dl, p, ul)"

fn check_labels_are_readable(tab: BrowserTab) {
  chart = tab.bounding_box(css(".chart"))
  others = tab.bounding_boxes(css(furniture))

  // Chromium pads the box of the text itself to whole meters, so this measures the plate behind it.
  tags = tab.bounding_boxes(css(".tag rect"))
  for tag in tags {
    expect is_within(tag, chart)
    expect others.filter(other => other.overlaps(tag)) == []
    expect tags.filter(other => other.overlaps(tag)) == [tag]
  }
}

test "on a phone, the labels of a crash can each be read whole" with test_tabs {
  set_time_limit(120s)
  tab = open_run("blown_off.0p0e0i880d0k1400")
  tab.resize(390, 800)
  choose_moment(tab, "Crashed into the quay")
  expect text_of(tab, ".tag text") == "Bow impact 2,430 kg | Water drag 45 kg | Wind 26 kg"
  check_labels_are_readable(tab)
}

// Upright, at 390 by 700, a label's plate is this many pixels high.
const upright_height = 14.1

test "on a phone on its side, the labels of a parted line are as large as they are upright"
    with test_tabs {
  set_time_limit(120s)
  tab = open_run("first_landing.0p0e761d202c388d0r0D228a234s0E107")
  for (width, height) in [(390, 700), (800, 390)] {
    tab.resize(width, height)
    choose_moment(tab, "Bow line parted")
    tags = tab.bounding_boxes(css(".tag rect"))
    expect tags.size == 7 and tags.all(tag => tag.height >= upright_height)
    check_labels_are_readable(tab)
  }
}

// A label can go anywhere on the chart, so nothing may lie over any of it.
fn check_chart_is_clear(tab: BrowserTab) {
  for (width, height) in [
    (390, 800), (320, 640), (667, 375), (800, 390), (820, 1100), (1440, 900),
  ] {
    tab.resize(width, height)
    chart = tab.bounding_box(css(".chart"))
    expect tab.bounding_boxes(css(furniture)).filter(other => other.overlaps(chart)) == []
    check_labels_are_readable(tab)
    if (width, height) is (390, 800) | (800, 390) {
      expect tab.bounding_boxes(css(".tag rect")).all(tag => tag.height >= upright_height)
    }

    // Room mustn't be made by squeezing the chart away, or by cutting off the rest.
    expect chart.height >= 0.3 * F64(height) and chart.width >= 0.5 * F64(min(width, height))
    sea = tab.bounding_box(css(".sea"))
    expect tab.bounding_boxes(css(".glass, .glass *")).all(part => is_within(part, sea))
  }
}

test "at the helm, nothing lies over the chart on any screen, even in a pause" with test_tabs {
  set_time_limit(120s)
  tab = take_helm("Home from France")
  for button in ["Forces", "Full astern"] { tab.click(button) }
  wait(2s)
  check_chart_is_clear(tab)
  tab.click("Pause")
  check_chart_is_clear(tab)
}

test "in the debrief, nothing lies over the chart on any screen, even the longest caption"
    with test_tabs {
  set_time_limit(120s)
  tab = open_run("homecoming.0c0n200")
  choose_moment(tab, "Stopped here")
  expect text_of(tab, ".settings") == "Slow astern · 30° to starboard"
  check_chart_is_clear(tab)
  tab.click("Whole track")
  check_chart_is_clear(tab)
}

// From a point to the nearest part of a box, and to its middle.
fn distances_to(box: BoundingBox, x: F64, y: F64) -> (F64, F64) {
  nearest = Vector(x.clamp(box.x, box.x + box.width), y.clamp(box.y, box.y + box.height))
  middle = Vector(box.x + box.width / 2.0, box.y + box.height / 2.0)
  ((nearest - Vector(x, y)).length(), (middle - Vector(x, y)).length())
}

test "in a head-on crash, the label nearest the ring is the impact's" with test_tabs {
  set_time_limit(120s)
  (width, height) = each((1280, 800), (390, 700))
  tab = open_run("day-starboard-NW16g-slack-open.g3330359800.0e0l0m1800")
  tab.resize(width, height)
  choose_moment(tab, "Crashed into the quay")
  ring = tab.bounding_box(css(".contact-mark"))
  distances = tab.bounding_boxes(css(".tag rect"))
    .map(tag => distances_to(tag, ring.x + ring.width / 2.0, ring.y + ring.height / 2.0))
  own = tab.texts(css(".tag text")).find("Bow impact 2,432 kg") else panic("it has no label")
  expect distances.size == 5
  expect distances.count(it => it.0 <= distances[own].0 or it.1 <= distances[own].1) == 1
  check_labels_are_readable(tab)
}

// In meters, since this is read from the chart itself. The labels are the last things on it.
fn plate_of(tab: BrowserTab, from_last: Int) -> BoundingBox {
  [x, y, width, height] = ["x", "y", "width", "height"].map(
    name => numbers_in(tab, ".tag:nth-last-child({from_last}) rect", name)[0]
  ) else panic("a plate has four figures")
  BoundingBox { x, y, width, height }
}

fn check_nearest_label(tab: BrowserTab, name: Str) {
  (x, y) = (numbers_in(tab, ".contact-mark", "cx")[0], numbers_in(tab, ".contact-mark", "cy")[0])
  captions = tab.texts(css(".tag text"))
  plates = List.filled_by(captions.size, index => plate_of(tab, captions.size - index))
  own = captions.find_where(it => it.starts_with(name)) else panic("it has no label")
  gaps = plates.map(plate => distances_to(plate, x, y).0)
  expect gaps.count(gap => gap <= gaps[own]) == 1
  expect plates.all(plate => plates.count(other => other.overlaps(plate)) == 1)
}

// Between them, these touch with every part and surface, at all angles, with lines pulling, and
// with as little as 2 kg.
const knocks = [
  "first_landing.0p0e1000d280b920",
  "first_landing.0e780d380c280d0r0D360",
  "first_landing.26p0e765d180j237c215d0r0D102g174u4s0E297",
  "blown_on.0p0f280h956",
  "blown_on.0p0e0l160k780c440v260a160g440",
  "blown_off.0p0e0j267y499c24k0d373t242C162w0n0e376o70G134s0E277r0D80e76w0",
  "homecoming.0q0e0l1000k460c0v134",
  "day-starboard-calm-E1-23.0q0l0g120k120j120k120l120m120n85",
]

test "at every contact, on any screen, the label nearest the ring is that contact's own force"
    with test_tabs {
  set_time_limit(120s)
  run = each(knocks)
  tab = open_run(run)
  freezes = debrief_of(run).freezes
  for (width, height) in [(1280, 800), (390, 700), (800, 390)] {
    tab.resize(width, height)
    for index, freeze in freezes {
      :contact(contact) = freeze.event else continue
      tab.click(css("#freeze-{index} button"))
      kind = if contact.surface == :fender { "fender" } else { "impact" }
      for _ in 0..2 {
        check_nearest_label(tab, "{names.part(contact.part)} {kind}")
        tab.click("Whole track")
      }
    }
  }
}
