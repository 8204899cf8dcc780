import test_tabs { css, wait }
import ../helpers {
  choose_moment, crash_and_debrief, drawn_boat, make_first_landing, numbers_in, open_run, take_helm,
  text_of,
}

with test_tabs

test "a good landing ends by itself after five seconds, and leads to the next lesson" {
  tab = take_helm("First landing")
  make_first_landing(tab)
  wait(4s)
  expect text_of(tab, ".checklist .met") == "In the box | Lines 2/2 | Neutral | Still"
  wait(2s)
  expect text_of(tab, "h2, .score .won") == "★★★ | Sweetly done"
  expect text_of(tab, ".freezes [aria-pressed=true] strong") == "All fast"
  tab.click("Next lesson")
  expect text_of(tab, "h2") == "The awkward side"
}

test "with the lines fast but the engine in gear, the task stays open" {
  tab = take_helm("First landing")
  make_first_landing(tab)
  tab.click("Slow ahead")
  wait(30s)
  expect text_of(tab, ".checklist .met") == "In the box | Lines 2/2 | Still"
  expect text_of(tab, ".skipper") == "All fast. Put her in neutral."
  tab.click("Stop and debrief")
  expect text_of(tab, "h2") == "Not moored yet" and not tab.is_visible("Next lesson")
  choose_moment(tab, "Stopped here")
  expect text_of(tab, ".skipper") == "Still to do: go to neutral, lie still for five seconds."
}

const slack_landing = "blown_on.0p0e0l120k420d900c160d280r0D41s0E1279"

// The headline, its stars, and the last moment.
fn verdict_on(run: Str) -> Text {
  text_of(open_run(run), "h2, .score .won, .freezes li:last-child button")
}

test "lines that hang in the water don't moor her" {
  expect verdict_on(slack_landing) == " | Not moored yet | 1:20 Stopped here"
  expect advice_on("Stopped here", slack_landing)
    == "Still to do: shorten 2 lines, lie still for five seconds."
}

test "lines that are eased, hauled in and made fast again do moor her" {
  expect verdict_on("{slack_landing}t0F200s0E400") == "★★★ | Sweetly done | 1:30 All fast"
}

test "lines with 0.6 m and 0.8 m of slack moor her" {
  expect verdict_on("blown_on.0p0e0l120k420d900c160d1080r0D41s0E400")
    == "★★★ | Sweetly done | 1:15 All fast"
}

test "the debrief opens frozen at the missed approach" {
  tab = crash_and_debrief()
  expect text_of(tab, ".freezes strong")
    == "Missed approach | Crashed into the quay | Scraped the quay | Stopped here"
  expect tab.is_visible("Moments · 2 contacts")
  wait(3s)
  expect text_of(tab, ".time, .settings") == "0:19 | Half ahead · Midships"
  expect drawn_boat(tab).x.abs() < 1.0
  expect text_of(tab, ".skipper").starts_with("She was still making 3.6 kn here")

  // 1600 N of thrust, and at 1.83 m/s there's 1510 N of drag from the water and 15 N from the air.
  expect text_of(tab, ".tag text") == "Engine 163 kg | Water drag 154 kg"
  expect text_of(tab, ".forces td")
    == "Engine | 163 kg | – | Water drag | 154 kg | – | Wind | 2 kg | –"
}

test "a crash is marked on the quay's face, with an arrow that pushes her off" {
  tab = crash_and_debrief()
  choose_moment(tab, "Crashed into the quay")

  // 3.6 knots at 19° to the quay is 1.2 knots toward it.
  expect text_of(tab, ".freezes [aria-pressed=true] small") == "bow, 1.2 kn"
  expect text_of(tab, ".skipper").contains("The fenders were stowed")
  expect numbers_in(tab, ".contact-mark", "cy")[0].abs() < 0.1

  // Friction of 0.3 leans it 16.7° back from straight out.
  arrow = numbers_in(tab, "[data-force='Bow impact']", "transform")
  expect arrow[1].abs() < 0.1 and arrow[2] == 106.7
  expect tab.texts(css(".forces td"))[2].ends_with("↻")
}

test "a friend's run is headed as shared, with the stars that it earned" {
  tab = open_run("first_landing.0e780d380c280d0r0D260s0E600")
  expect text_of(tab, "hgroup .eyebrow").starts_with("A shared run")
  expect text_of(tab, "h2, .score .won") == "★ | Moored, with damage"
}

test "the helm's keys do nothing in the debrief, and trying again starts afresh" {
  tab = crash_and_debrief()
  for key in ["up", "f", "1"] { tab.press(key) }
  tab.click("Try again")
  tab.click("Stop and debrief")
  expect text_of(tab, ".freezes strong") == "Stopped here"
  expect text_of(tab, ".time, .settings") == "0:00 | Neutral · Midships"
}

test "leaving the harbor opens the debrief" {
  tab = take_helm("Ferry glide")
  tab.click("Full ahead")
  wait(40s)
  expect text_of(tab, "h2, .freezes strong") == "Not moored yet | Left the harbor"
}

test "a retake hands her back ten seconds before the crash, and the crash can be avoided" {
  tab = crash_and_debrief()
  choose_moment(tab, "Crashed into the quay")
  tab.click("Retake last 10 s")
  wait(3s)
  expect text_of(tab, ".time, .gate [aria-pressed=true]") == "0:10 | Half ahead"
  tab.click("Full astern")
  tab.click("Go on")
  wait(4s)
  tab.click("Neutral")
  wait(8s)
  tab.click("Stop and debrief")
  expect tab.is_visible("Moments · 0 contacts")
}

test "a retake that changes nothing has the same contacts" {
  tab = crash_and_debrief()
  contacts = text_of(tab, ".freezes .damage")
  tab.click("Retake last 10 s")
  tab.click("Go on")
  wait(15s)
  tab.click("Stop and debrief")
  expect contacts != "" and text_of(tab, ".freezes .damage") == contacts
}

// Its time, the speed on the instruments, and the advice.
fn missed_approach(run: Str) -> Text {
  tab = open_run(run)
  choose_moment(tab, "Missed approach")
  text_of(tab, ".instruments div:nth-child(-n+2) dd, .skipper")
}

test "a boat that backed through the berth is told to come out of astern" {
  expect missed_approach("first_landing.0p0e1000d280b920")
    == "0:43 | 1.8 kn | She was making 1.8 kn astern here, and backed on past. Come out of astern sooner."
}

test "a boat that ran on ahead is told to go astern" {
  expect missed_approach("first_landing.0p0f960")
    == "0:19 | 3.6 kn | She was still making 3.6 kn here, and ran on past. Go astern sooner."
}

test "a boat that backed away slowly only drew off" {
  // She's backing at 0.4 knots, and the instruments count her sideways drift too.
  expect missed_approach("first_landing.0p0e780d380c1240")
    == "0:39 | 0.5 kn | This was her closest before she drew off again. Going round beats forcing it."
}

test "a boat that bounced off the quay in neutral was taken by the wind" {
  expect missed_approach("blown_off.0p0e0i880d0k1400")
    == "0:24 | 0.9 kn | This was her closest, and then the wind took her. Get a line fast, and motor on it."
}

test "a bow that hits the quay at speed and blows straight out didn't run on past" {
  expect missed_approach("blown_off.0p0e0j1020k0d800")
    == "0:27 | 1.2 kn | This was her closest, and then the wind took her. Get a line fast, and motor on it."
}

test "a stern that's stopped by the quay didn't back on past" {
  said = missed_approach("blown_on.0p0e0l160k780c440v260a160g440")
  expect said.starts_with("0:44 |")
  expect said.ends_with(
    "| This was her closest before she drew off again. Going round beats forcing it."
  )
}

test "a breath of wind or current that she's outrunning isn't blamed" {
  (run, instruments) = each(
    ("day-port-E1-slack-open.0p0e1000d280b400d900", "0:43 | 1.6 kn"),
    ("day-port-E2-slack-open.0p0e1000d280b400d900", "0:43 | 1.6 kn"),
    ("day-port-calm-W1-open.0p0e1000d280b360d900", "0:41 | 1.5 kn"),
  )
  expect missed_approach(run)
    == "{instruments} | This was her closest before she drew off again. Going round beats forcing it."
}

test "a current that she's only a little faster than still took her" {
  expect missed_approach(
    "day-starboard-calm-E4-17.0q0e0j280f0l380d220e0h300d0i100c0k20E40s180F22d2400"
  )
    == "0:44 | 0.8 kn | This was her closest, and then the current took her. Get the bow line fast sooner."
}

test "one touch where midships meets the stern is one contact, and one force, midships" {
  tab = open_run("first_landing.0e780d380c280d0r0D240")
  expect text_of(tab, ".freezes .damage") == "0:41 Scraped the quay midships, 0.2 kn"
  expect tab.is_visible("Moments · 1 contact")
  choose_moment(tab, "Scraped the quay")
  expect tab.texts(css(".forces td")).filter(it => it.ends_with("impact")) == ["Midships impact"]
}

test "later touches further forward are contacts of their own" {
  tab = open_run("first_landing.0e780d380c280d0r0D360")
  expect text_of(tab, ".freezes .damage small")
    == "midships, 0.2 kn | midships, 0.0 kn | bow, 0.0 kn"
  expect tab.is_visible("Moments · 3 contacts")
}

test "two fenders that touch in the same second are two contacts" {
  tab = open_run("first_landing.0p0e1000d280b920")
  expect tab.is_visible("Moments · 4 contacts")
  expect tab.texts(css(".freezes button")).filter(it => it.starts_with("0:36"))
    == ["0:36 Kissed the quay midships, 0.4 kn", "0:36 Bumped the quay stern, 0.8 kn"]
}

test "a fender that passes 3 cm clear of a neighbor's corner doesn't touch her" {
  tab = open_run("blown_on.0p0e0l118k1327c150d1188r0D175s0E2582")
  moments = text_of(tab, ".freezes strong")
  expect not moments.contains("Gannet") and moments.contains("Kissed the quay")
}

test "one corner of her stern crashes while the other is leaning on the quay" {
  tab = open_run("first_landing.0p0e767d376c268d0r0a0D251s0E1200")
  expect tab.texts(css(".freezes .damage"))
    .ends_with(["0:45 Scraped the quay stern, 0.0 kn", "1:08 Crashed into the quay stern, 0.6 kn"])
}

test "a bow that's scraping along the quay is thrown against it" {
  tab = open_run("ferry_glide.0q0e920m320k0d271k80f0n1007")
  expect tab.texts(css(".freezes .damage")).ends_with([
    "1:01 Scraped the quay bow, 0.3 kn",
    "1:02 Crashed into Puffin bow, 2.5 kn",
    "1:03 Crashed into the quay bow, 1.5 kn",
  ])
}

test "a scrape that turns into a ramming is a crash" {
  tab = open_run("first_landing.26p0e765d180j237c215d0r0D102g174u4s0E297")
  expect tab.is_visible("Moments · 3 contacts")
  expect tab.texts(css(".freezes button")).last_where(it => it.ends_with("kn"))
    == "0:48 Crashed into Gannet bow, 3.3 kn"
}

test "a resting fender that's then driven in is a bump, and is frozen there" {
  tab = open_run("first_landing.0p0e761d202c388d0r0D228a234s0E107")
  expect tab.is_visible("Moments · 3 contacts")
  expect tab.texts(css(".freezes button")).filter(it => it.contains("stern,"))
    == ["0:37 Kissed the quay stern, 0.3 kn", "0:45 Bumped the quay stern, 0.8 kn"]
  choose_moment(tab, "Bumped the quay")
  expect tab.texts(css(".tag text")).has("Stern fender 879 kg")
  expect text_of(tab, ".skipper") == "The fender took it, at 0.8 kn. Aim for half a knot or less."
}

test "a corner of her stern that slides past one of a neighbor's is only a scrape" {
  tab = open_run("blown_off.0p0e0j267y499c24k0d373t242C162w0n0e376o70G134s0E277r0D80e76w0")
  expect tab.texts(css(".freezes button")).last_where(it => it.ends_with("kn"))
    == "1:03 Scraped Gannet stern, 0.4 kn"
}

test "a ramming that stops her dead is a crash" {
  (run, moment) = each(
    ("blown_off.0f380j300k328", "0:23 Crashed into Gannet bow, 2.9 kn"),
    ("blown_on.0p0f280h956", "0:29 Crashed into Puffin bow, 1.6 kn"),
    (
      "day-starboard-calm-E1-23.0q0l0g120k120j120k120l120m120n85",
      "0:17 Crashed into Kittiwake bow, 4.4 kn",
    ),
  )
  expect open_run(run).texts(css(".freezes button")).has(moment)
}

test "ramming the quay and then a neighbor is two contacts" {
  expect open_run("blown_off.0f380j300k328").is_visible("Moments · 2 contacts")
}

fn advice_on(title: Str, run: Str) -> Text {
  tab = open_run(run)
  choose_moment(tab, title)
  text_of(tab, ".skipper")
}

test "a kiss and a good ending each get a word of praise" {
  tab = open_run("first_landing.0p0e800d400c200d0r0D280s0E800")
  tab.click(css(".freezes time", text: "0:32"))
  expect text_of(tab, ".skipper") == "A touch at 0.3 kn. That's what fenders are for."
  choose_moment(tab, "All fast")
  expect text_of(tab, ".time, .skipper")
    == "0:47 | In the box, in neutral and made fast. That's a boat alongside."
}

test "a crash on a fender, a parted line and leaving the harbor each have their advice" {
  (run, moment, said) = each(
    (
      "first_landing.0p0g800",
      "Crashed into the quay",
      "0:14 | No fender is made for 1.8 kn. Take the way off her much sooner.",
    ),
    (
      "first_landing.0p0e761d202c388d0r0D228a234s0E107",
      "Bow line parted",
      "0:45 | A rope isn't a brake. Slow her first, and take up the strain gently.",
    ),
    (
      "ferry_glide.0g1600",
      "Left the harbor",
      "0:30 | The berth is back there. Next time, slow down and turn sooner.",
    ),
  )
  tab = open_run(run)
  choose_moment(tab, moment)
  expect text_of(tab, ".time, .skipper") == said
}

test "somebody who threw on green isn't told to wait for green" {
  run = "first_landing.0p0f860D80"
  tab = open_run(run)
  tab.type("Time in the replay", "860")
  expect tab.texts(css(".bollard-tag.in-range text")).has("4")
  expect advice_on("Stern line fell short", run)
    == "It was green for the throw, but she drew out of range while it flew. Slow her first."
}

test "fenders that were hung after a scrape were stowed for it" {
  expect advice_on("Scraped the quay", "first_landing.0e780d380c280d0r0D198p20")
    == "Bare hull, at 0.2 kn. The fenders were stowed, so hang them before you come in."
}

test "a bump that only just counts doesn't read as a kiss" {
  expect advice_on("Bumped the quay", "first_landing.0p0e799d380c311d0r0D220s0E301")
    == "The fender took it, at just over 0.5 kn. Aim for half a knot or less."
}

test "a throw that's only just too long doesn't read as in range" {
  expect advice_on("Stern line fell short", "first_landing.0p0f877D80")
    == "The bollard was just over 7.0 m away, and a throw carries 7 m. Wait for green."
}

test "somebody who watches the skipper can go back to their own debrief" {
  tab = crash_and_debrief()
  moments = text_of(tab, ".freezes button")
  tab.click("Watch the skipper")
  wait(3s)
  tab.click("Back to your debrief")
  expect text_of(tab, ".freezes button") == moments
  tab.click("Retake last 10 s")
  expect text_of(tab, ".time, .gate [aria-pressed=true]") == "0:09 | Half ahead"
}

// Only taking the helm, or choosing a lesson, may put an end to a run.
test "after looking at any two things in the debrief, one's own run is still there" {
  set_time_limit(120s)
  tab = take_helm("First landing")
  tab.press("1")
  wait(2s)
  tab.click("Stop and debrief")
  moments = text_of(tab, ".freezes button")
  for _ in 0..2 {
    looks = tab.texts(css("main button:not(.plain)"))
      .filter(label => label is not ("Try again" | "Take the helm" | "Retake last 10 s"))
    tab.click(each(looks))
    wait(0.5s)
  }

  if tab.is_visible("Back to your debrief") { tab.click("Back to your debrief") }
  expect text_of(tab, ".freezes button") == moments and tab.is_visible("Copy link")
}

test "there's no going back from the skipper's run if nothing was sailed, or to a friend's run" {
  tab = open_run(each("", "first_landing.0e80"))
  tab.click("Watch the skipper")
  expect text_of(tab, ".actions button") == "Take the helm"
}
