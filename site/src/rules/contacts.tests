import test_tabs { css }
import ../helpers { choose_moment, open_run, text_of }
import ../samples { contact_of }
import ./shape { Overlap }

const closing = Boat { velocity: Vector(1.0, -0.25) }

fn touch_at(x: F64, surface: Surface = :fender) -> Touch {
  overlap = Overlap { outward: Vector(0.0, 1.0), depth: 0.01 }
  spot = Vector(x, -2.0)
  Touch { obstacle: "the quay", surface, at: spot, spot, overlap }
}

test "a touch that goes on is one contact, and one that comes back later is another" {
  var log = ContactLog()
  for tick in [10, 11, 12, 52, 93] { log.note(tick, closing, [touch_at(2.0)]) }
  expect log.all.map(contact => contact.tick) == [10, 93]
}

test "each part that touches is listed, and so is the hull behind a flattened fender" {
  var log = ContactLog()
  log.note(1, closing, [
    touch_at(2.0),
    touch_at(0.0),
    touch_at(-4.0),
    touch_at(2.0, surface: :hull),
  ])
  expect log.all.map(contact => (contact.part, contact.surface))
    == [(:bow, :fender), (:midships, :fender), (:stern, :fender), (:bow, :hull)]
}

test "a contact's speed counts her swing, and not her sliding along" {
  var log = ContactLog()
  log.note(1, Boat { ..closing, spin: 0.125 }, [touch_at(-4.0)])
  expect log.all[0].speed == 0.75
}

fn severity(surface: Surface, knots: F64) -> Severity {
  contact_of(surface, knots * knot).severity()
}

expect severity(:fender, 0.5) == :kiss
expect severity(:fender, 0.51) == :bump
expect severity(:fender, 1.21) == :crash
expect severity(:hull, 0.01) == :scrape
expect severity(:hull, 0.51) == :crash
expect severity(:fender, 1.2) == :bump
expect severity(:hull, 0.5) == :scrape

// At x = -4, she's coming in at 0.75 m/s.
const swinging = Boat { ..closing, spin: 0.125 }

// One corner of her stern leans on the quay from tick 0, and these touches join it at `from`.
fn ticks_listed(from: Int, joining: [Touch]) -> List<Int> {
  var log = ContactLog()
  leaning = touch_at(-5.0, surface: :hull)
  for tick in 0..200 {
    log.note(tick, swinging, if tick < from { [leaning] } else { [leaning] + joining })
  }

  log.all.map(contact => contact.tick)
}

test "a blow elsewhere on a part that's touching is listed once, after the contact's first second" {
  blow = touch_at(-4.0, surface: :hull)
  expect ticks_listed(40, [blow]) == [0]
  expect ticks_listed(41, [blow]) == [0, 41]
}

test "a gentle touch isn't a blow, and nor are two corners that slide past each other" {
  blow = touch_at(-4.0, surface: :hull)
  sliding = Touch { ..blow, overlap: Overlap { outward: Vector(1.0, 0.0), depth: 0.01 } }
  expect ticks_listed(50, [sliding]) == [0]
  expect ticks_listed(50, [blow, sliding]) == [0]
}

fn coming_in(speed: F64) -> Boat { Boat { velocity: Vector(0.0, -speed) } }

// Each contact's beginning, and then the tick, the place and the speed of its worst instant.
fn worst_of(log: ContactLog) -> List<(Int, Int, F64, F64)> {
  log.all.map(it => (it.tick, it.worst_tick, it.spot.x, it.speed))
}

test "a contact keeps the earliest of its fastest instants, until it ends" {
  var log = ContactLog()
  for (tick, x, speed) in [
    (1, 2.0, -0.1), (2, 2.1, 0.1), (42, 2.2, 0.5), (43, 2.3, 0.5), (44, 2.4, 0.2), (85, 2.5, 0.9),
  ] {
    log.note(tick, coming_in(speed), [touch_at(x)])
  }

  expect worst_of(log) == [(1, 42, 2.2, 0.5), (85, 85, 2.5, 0.9)]
}

test "every touch in the tick of a blow counts toward the new contact, and none toward the old" {
  (leaning, blow) = (touch_at(-5.0, surface: :hull), touch_at(-4.0, surface: :hull))
  var log = ContactLog()
  for tick in 0..50 { log.note(tick, coming_in(0.125), [leaning]) }
  log.note(50, swinging, each([leaning, blow], [blow, leaning]))
  expect worst_of(log) == [(0, 0, -5.0, 0.125), (50, 50, -5.0, 0.875)]
}

test "two corners that slide past each other have the gentle one's speed, even as they first touch" {
  head_on = touch_at(-4.0, surface: :hull)
  sliding = Touch { ..head_on, overlap: Overlap { outward: Vector(1.0, 0.0), depth: 0.01 } }
  var log = ContactLog()
  log.note(1, Boat { velocity: Vector(-0.125, -2.0) }, each([head_on, sliding], [sliding, head_on]))
  expect worst_of(log) == [(1, 1, -4.0, 0.125)]
}

test "beside a gentle touch, a fast one counts for speed and as a blow exactly if it's a tonne" (
  millimeters: u8,
  tenths: u8,
) {
  ramming = Boat { velocity: Vector(-0.125, -0.3 - F64(tenths % 32) / 10.0) }
  gentle = Touch {
    ..touch_at(-4.0, surface: :hull),
    overlap: Overlap { outward: Vector(1.0, 0.0), depth: 0.01 },
  }

  depth = F64(millimeters % 64) / 1000.0
  head_on = Touch { ..gentle, overlap: Overlap { outward: Vector(0.0, 1.0), depth } }
  var log = ContactLog()
  for tick in 0..50 { log.note(tick, Boat {}, [touch_at(-5.0, surface: :hull)]) }
  log.note(50, ramming, each([head_on, gentle], [gentle, head_on]))

  is_heavy = head_on.force(ramming).push.length() / 9.81 >= 1000.0
  expect log.all.map(contact => (contact.tick, contact.speed))
    == if is_heavy { [(0, 0.0), (50, -ramming.velocity.y)] } else { [(0, 0.125)] }
}

// The rest are whole runs, as the debrief shows them.

test "one touch where midships meets the stern is one contact, and one force, midships"
    with test_tabs {
  tab = open_run("first_landing.0e780d380c280d0r0D240")
  expect text_of(tab, ".freezes .damage") == "0:41 Scraped the quay midships, 0.2 kn"
  expect tab.is_visible("Moments · 1 contact")
  choose_moment(tab, "Scraped the quay")
  expect tab.texts(css(".forces td")).filter(it => it.ends_with("impact")) == ["Midships impact"]
}

test "later touches further forward are contacts of their own" with test_tabs {
  tab = open_run("first_landing.0e780d380c280d0r0D360")
  expect text_of(tab, ".freezes .damage small")
    == "midships, 0.2 kn | midships, 0.0 kn | bow, 0.0 kn"
  expect tab.is_visible("Moments · 3 contacts")
}

test "two fenders that touch in the same second are two contacts" with test_tabs {
  tab = open_run("first_landing.0p0e1000d280b920")
  expect tab.is_visible("Moments · 4 contacts")
  expect tab.texts(css(".freezes button")).filter(it => it.starts_with("0:36"))
    == ["0:36 Kissed the quay midships, 0.4 kn", "0:36 Bumped the quay stern, 0.8 kn"]
}

test "a fender that passes 3 cm clear of a neighbor's corner doesn't touch her" with test_tabs {
  tab = open_run("blown_on.0p0e0l118k1327c150d1188r0D175s0E2582")
  moments = text_of(tab, ".freezes strong")
  expect not moments.contains("Gannet") and moments.contains("Kissed the quay")
}

test "one corner of her stern crashes while the other is leaning on the quay" with test_tabs {
  tab = open_run("first_landing.0p0e767d376c268d0r0a0D251s0E1200")
  expect tab.texts(css(".freezes .damage"))
    .ends_with(["0:45 Scraped the quay stern, 0.0 kn", "1:08 Crashed into the quay stern, 0.6 kn"])
}

test "a bow that's scraping along the quay is thrown against it" with test_tabs {
  tab = open_run("ferry_glide.0q0e920m320k0d271k80f0n1007")
  expect tab.texts(css(".freezes .damage")).ends_with([
    "1:01 Scraped the quay bow, 0.3 kn",
    "1:02 Crashed into Puffin bow, 2.5 kn",
    "1:03 Crashed into the quay bow, 1.5 kn",
  ])
}

test "a scrape that turns into a ramming is a crash" with test_tabs {
  tab = open_run("first_landing.26p0e765d180j237c215d0r0D102g174u4s0E297")
  expect tab.is_visible("Moments · 3 contacts")
  expect tab.texts(css(".freezes button")).last_where(it => it.ends_with("kn"))
    == "0:48 Crashed into Gannet bow, 3.3 kn"
}

test "a resting fender that's then driven in is a bump, and is frozen there" with test_tabs {
  tab = open_run("first_landing.0p0e761d202c388d0r0D228a234s0E107")
  expect tab.is_visible("Moments · 3 contacts")
  expect tab.texts(css(".freezes button")).filter(it => it.contains("stern,"))
    == ["0:37 Kissed the quay stern, 0.3 kn", "0:45 Bumped the quay stern, 0.8 kn"]
  choose_moment(tab, "Bumped the quay")
  expect tab.texts(css(".tag text")).has("Stern fender 879 kg")
  expect text_of(tab, ".skipper") == "The fender took it, at 0.8 kn. Aim for half a knot or less."
}

test "a corner of her stern that slides past one of a neighbor's is only a scrape" with test_tabs {
  tab = open_run("blown_off.0p0e0j267y499c24k0d373t242C162w0n0e376o70G134s0E277r0D80e76w0")
  expect tab.texts(css(".freezes button")).last_where(it => it.ends_with("kn"))
    == "1:03 Scraped Gannet stern, 0.4 kn"
}

test "a ramming that stops her dead is a crash" with test_tabs {
  (run, moment) = each(
    ("blown_off.0f380j300k328", "0:23 Crashed into Gannet bow, 2.9 kn"),
    ("blown_on.0p0f280h956", "0:29 Crashed into Puffin bow, 1.6 kn"),
    (
      "day-starboard-calm-E1-23.0q0l0g120k120j120k120l120m120n85",
      "0:17 Crashed into Kittiwake bow, 4.4 kn",
    ),
  )
  expect open_run(run).texts(css(".freezes button")).has(moment)
}

test "ramming the quay and then a neighbor is two contacts" with test_tabs {
  expect open_run("blown_off.0f380j300k328").is_visible("Moments · 2 contacts")
}
