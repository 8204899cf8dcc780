# Reviews

The five bugs below have since been fixed. The owner settled the questions as built, and README.md
gives them as limits.

## 2027-01-08, at 8541f0d

Each run is given as the part of its link after the "#". Both bugs were seen on the built site in
Chromium.

### Bugs, worst first

**1. A ramming that stops her dead can still read as a gentle scrape.**

- **Input:** `blown_off.0f380j300k328`. In Spring her in, go half ahead at once, put the wheel 10° to
  port at 0:09.5, and center it at 0:17. Her bow hits the quay, and then Gannet.
- **Right answer:** "Crashed into Gannet, bow", at about 2.9 kn, frozen at 0:23 on the blow. She meets
  Gannet at 2.9 knots, takes about 4,500 kg from her, and is down to 0.2 knots a quarter of a second
  later (948 to 957 on the replay's slider). README.md says that no contact is graded more kindly
  than its worst instant. Its one exception is for corners that slide past each other, and these
  don't: she's stopped. The 30 cm test that it gives for them does let this through, but the owner
  has already called such a reading wrong, in "A ramming reads as a scrape".
- **What it did:** "0:24 Scraped Gannet, bow, 0.3 kn", frozen after the blow with 544 kg on the bow.
  At the helm, the skipper says "Scraped Gannet" too.
- **Two more:** `blown_on.0p0f280h956` meets Puffin bow to bow at 1.3 knots, and reads "Scraped
  Puffin, bow, 0.5 kn". `day-starboard-calm-E1-23.0q0l0g120k120j120k120l120m120n85` closes on
  Kittiwake at 4.4 knots, takes 7,000 kg from her, and reads "Scraped Kittiwake, bow, 0.4 kn".
- About 1 in 5,000 short random runs looks like this. The stars are the same either way.

**2. "The wind took her" is said of a wind that she's outrunning.**

- **Input:** `day-port-E1-slack-open.0p0e1000d280b400d900`. In 1 knot from E, she's put half astern for
  ten seconds, and then carries that sternway through the berth in neutral.
- **Right answer:** the miss at 0:43 isn't put down to the wind. She's backing at 1.6 knots, faster
  than the air that's following her, so it isn't pushing her. With `calm` for `E1`, the same controls
  give the same miss, at 0:43 and 0.2 m off, and it reads "before she drew off again". README.md
  blames the wind if she "drifted with it", and here she only went the same way.
- **What it did:** "This was her closest, and then the wind took her. Get a line fast, and motor on
  it." The table under it has no wind at all, only "Water drag 43 kg". So a beginner who stayed
  astern too long is taught to blame the weather.

### For the owner to decide

These look deliberate, and could still mislead or cost somebody something.

- **A retake meets the same gusts,** so a lull can be learned. It's the open question in README.md.
- **A friend's run is gone after "Watch the skipper".** Open `blown_on.0p0f280h956` and choose it.
  There's no way back, as there is to your own debrief, and the address no longer holds the link.
- **A day that's stopped at 0:00 counts as sailed.** Six such looks at other days push a three-star
  day off the recent days, stars and all.
- **A parted line can be frozen well below its breaking load.** In
  `first_landing.0p0j0g240l220v200r0w0z0D180c880`, "Bow spring parted" shows 701 kg, though a line
  parts at about 1,200 kg.

### What was tried, with nothing else found

- **The rules, built into a separate program:** 48,000 random runs over the lessons and days. Each
  link read back and replayed the same, none panicked, and she never went through a neighbor. Another
  320,000 looked for contacts that are graded too kindly, and gave bug 1.
- **The gaps that README.md names:** a search moored her on all 48 days with 20 gusting knots, a 16 m
  gap, and slack water or 1.5 knots either way. Left for a minute after "All fast", 3 of 92 runs poked
  out of the box, by at most 0.85 m. The gusts' formula, from 2,304 starting points, never went 18
  seconds without a gust, or without a lull.
- **The proved rules, in Chromium:** 150 of those runs list the same contacts there, and no more lines
  pull than are drawn taut. Runs sailed at the helm match their links. Watched runs save nothing.
- **The page:** keys with a slider focused or Help open, a double click, retaking twice, watching the
  skipper and coming back, fresh gusts on starting over and trying again, two tabs, a reload, saved
  data cut short, the same link twice, and a dozen edited links. A ten-minute link with 4,800 orders
  and 481 contacts opens in 2 seconds.
- **Not tried:** any browser but Chromium, or a real phone.

## 2027-01-08, a second review, at 215aee6

This one looked where the first didn't: at small screens, and at whether the skipper's words fit what
happened. All three bugs were seen on the built site in Chromium. The two above are still open.

### Bugs, worst first

**1. On a short, narrow screen, nothing under the debrief's chart can be seen or pressed.**

- **Input:** a window of 592 by 280, as on a small phone on its side with the browser's bars showing.
  Choose "Take the helm", and then "Stop and debrief".
- **Right answer:** scrolling reaches the rest of the debrief, as it reaches every button in the
  briefing and at the helm at that size. README.md only says that a smaller screen "may scroll".
- **What it did:** the lessons, the chart, the advice and the slider stay pinned and fill the screen,
  and the rest scrolls behind them. The run's stars, "Try again", "Retake last 10 s", "Copy link", the
  moments and the force table never come into sight, by touch or by the mouse's wheel.
- It's the same at 568 by 260, and at 546 by 263, which is about a small laptop zoomed to 250%. At 568
  by 320 they have a strip of 3 to 30 pixels. It takes a width under 640, and an upright phone is fine.

**2. The skipper keeps asking for a throw that can't reach.**

- **Input:** `ferry_glide.0q0e880m360k0d560h0e340k0d0r260s400z400z400z400z400`, sailed at the helm. Up
  to 1:00 it's the skipper's own Ferry glide, with each order within a second of his. She then lies in
  the box, toward its back, on her bow line. Pass the stern spring when he says to, from 1:10.
- **Right answer:** a hint that can be carried out, such as to nudge her ahead. The stern spring's
  bollard is over 7 m away, its row says "1 m out of range", and the bow line holds her there.
  README.md has him say to get the rest ashore, but no owner would want an order that the debrief
  then faults her for obeying. One short throw costs the third star.
- **What it did:** "Get the stern spring ashore.", then "Stern spring fell short. Coil it and try
  again.", and then the same again, for all four throws. The debrief lists four short throws, and says
  "The bollard was 7.3 m away, and a throw carries 7 m. Wait for green."
- He asked for it out of range for five seconds or more in about 1 in 150 mistimed Ferry glides, and
  also in Home from France and on Your day.

**3. A boat that bounces off the quay can still be told that she "ran on past".**

- **Input:** `blown_off.0p0e0j1020k0d800`. In Spring her in, hang the fenders to port, and go slow
  ahead with the wheel 10° to port. At 0:25.5, go to midships and neutral. Her bow hits the quay in
  the middle of the berth, and she bounces back and blows straight out, still level with it.
- **Right answer:** "This was her closest, and then the wind took her." It says that if she goes to
  neutral half a second sooner (`1000` for `1020`), or a second later (`1060`). README.md puts a bounce
  off the quay down to the wind, the current or drawing off, and the owner asked for that in case 5 of
  "The skipper says 'go astern' to a boat that's going backward". README.md's test of 0.8 knots does
  let this through, but she gets only 4 cm further ahead, and passes nothing.
- **What it did:** "She was still making 1.2 kn here, and ran on past. Go astern sooner.", under a
  picture of her bow in the quay with 2,075 kg on it.
- It was so in 75 of about 1,000 misses that were frozen on such a blow. Stern first,
  `blown_on.0p0e0l160k780c440v260a160g440` is stopped by the quay and "backed on past". The stars are
  the same either way.

### For the owner to decide

These follow README.md or aren't covered by it, and could still teach a beginner the wrong thing.

- **The advice on a miss takes no notice of her lines.** In
  `blown_off.0p0e0j860k0d280c0v320w0n0e480d960` it's "Get a line fast, and motor on it", though the bow
  spring is fast and is the table's largest force. In `ferry_glide.0q0e900m400k420d340z80A1480` the
  current swings her out on a fast line, in neutral, and it's "Going round beats forcing it."
- **"The fenders were on her other side" is said where no fender could help.** At 0:25 in
  `blown_off.0p0e220a820` she backs square into the quay with them on the side that was asked for.
  Hung on the other (`q` for `p`), the crash is just the same, and "Fenders don't cover her ends".
- **Leaving the harbor always gets "slow down and turn sooner",** even when she's blown out in
  neutral without ever nearing the berth, as in `day-port-N20-slack-open.0p4000`.
- **A link that's cut short after a digit opens with no warning.** Without its last character, the
  three-star `first_landing.0p0e780d380c280d0r0D260s0E200` is shown to a friend as "Not moored yet".

### What was tried, with nothing else found

- **The rules and the words, built into a separate program:** 40,000 runs, each one of the skipper's
  with its orders mistimed, dropped or added to, over the lessons and days. Their 12,000 misses, 173,000
  contacts and 600 parted lines were searched for advice that doesn't fit the track. None panicked, and
  every bump and crash was frozen with its force in the table.
- **The layout, at 31 sizes from 320 by 568 to 1920 by 1000:** the helm is all in sight at the sizes
  that README.md names, and stays so as the hints change. In 238 moments, at each of four sizes, every
  label matched the table, was inside the chart, and was clear of the buttons. One with 12 forces had
  two labels overlap a little, and both could be read.
- **The page:** storage that's blocked or full (it warns, and goes on), keys after a pressed button is
  disabled or Help is closed, Caps Lock, the number pad, and a link with a bad escape. Ten whole
  minutes at the helm didn't slow it, and it could be retaken after "Out of time".
- **Not tried:** any browser but Chromium, or a real phone. The small screens were emulated.
