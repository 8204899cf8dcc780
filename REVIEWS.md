# Reviews

## 2027-01-08, at 8541f0d

Each run is given as the part of its link after the "#". Both bugs were seen on the built site in
Chromium.

### Bugs, worst first

**1. A ramming that stops her dead can still read as a gentle scrape.**

- **Input:** `blown_off.0f380j300k328`. In Spring her in, go half ahead at once, put the wheel 10° to
  port at 0:09.5, and center it at 0:17. Her bow hits the quay, and then Gannet.
- **Right answer:** "Crashed into Gannet, bow", at about 2.9 kn, frozen at 0:23 on the blow. She meets
  Gannet at 2.9 knots, takes about 4,500 kg from her, and is down to 0.2 knots a quarter of a second
  later (948 to 957 on the replay's slider). README.md says that no contact is graded more kindly
  than its worst instant. Its one exception is for corners that slide past each other, and these
  don't: she's stopped. The 30 cm test that it gives for them does let this through, but the owner
  has already called such a reading wrong, in "A ramming reads as a scrape".
- **What it did:** "0:24 Scraped Gannet, bow, 0.3 kn", frozen after the blow with 544 kg on the bow.
  At the helm, the skipper says "Scraped Gannet" too.
- **Two more:** `blown_on.0p0f280h956` meets Puffin bow to bow at 1.3 knots, and reads "Scraped
  Puffin, bow, 0.5 kn". `day-starboard-calm-E1-23.0q0l0g120k120j120k120l120m120n85` closes on
  Kittiwake at 4.4 knots, takes 7,000 kg from her, and reads "Scraped Kittiwake, bow, 0.4 kn".
- About 1 in 5,000 short random runs looks like this. The stars are the same either way.

**2. "The wind took her" is said of a wind that she's outrunning.**

- **Input:** `day-port-E1-slack-open.0p0e1000d280b400d900`. In 1 knot from E, she's put half astern for
  ten seconds, and then carries that sternway through the berth in neutral.
- **Right answer:** the miss at 0:43 isn't put down to the wind. She's backing at 1.6 knots, faster
  than the air that's following her, so it isn't pushing her. With `calm` for `E1`, the same controls
  give the same miss, at 0:43 and 0.2 m off, and it reads "before she drew off again". README.md
  blames the wind if she "drifted with it", and here she only went the same way.
- **What it did:** "This was her closest, and then the wind took her. Get a line fast, and motor on
  it." The table under it has no wind at all, only "Water drag 43 kg". So a beginner who stayed
  astern too long is taught to blame the weather.

### For the owner to decide

These look deliberate, and could still mislead or cost somebody something.

- **A retake meets the same gusts,** so a lull can be learned. It's the open question in README.md.
- **A friend's run is gone after "Watch the skipper".** Open `blown_on.0p0f280h956` and choose it.
  There's no way back, as there is to your own debrief, and the address no longer holds the link.
- **A day that's stopped at 0:00 counts as sailed.** Six such looks at other days push a three-star
  day off the recent days, stars and all.
- **A parted line can be frozen well below its breaking load.** In
  `first_landing.0p0j0g240l220v200r0w0z0D180c880`, "Bow spring parted" shows 701 kg, though a line
  parts at about 1,200 kg.

### What was tried, with nothing else found

- **The rules, built into a separate program:** 48,000 random runs over the lessons and days. Each
  link read back and replayed the same, none panicked, and she never went through a neighbor. Another
  320,000 looked for contacts that are graded too kindly, and gave bug 1.
- **The gaps that README.md names:** a search moored her on all 48 days with 20 gusting knots, a 16 m
  gap, and slack water or 1.5 knots either way. Left for a minute after "All fast", 3 of 92 runs poked
  out of the box, by at most 0.85 m. The gusts' formula, from 2,304 starting points, never went 18
  seconds without a gust, or without a lull.
- **The proved rules, in Chromium:** 150 of those runs list the same contacts there, and no more lines
  pull than are drawn taut. Runs sailed at the helm match their links. Watched runs save nothing.
- **The page:** keys with a slider focused or Help open, a double click, retaking twice, watching the
  skipper and coming back, fresh gusts on starting over and trying again, two tabs, a reload, saved
  data cut short, the same link twice, and a dozen edited links. A ten-minute link with 4,800 orders
  and 481 contacts opens in 2 seconds.
- **Not tried:** any browser but Chromium, or a real phone.
