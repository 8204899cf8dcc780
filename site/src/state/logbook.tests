import test_tabs { BrowserTab, css, wait }
import ../helpers { make_first_landing, open_lesson, sail_at_helm, take_helm, text_of }

with test_tabs

fn stars_for(tab: BrowserTab, number: Int) -> Text? {
  tab.attribute(css("nav button:nth-child({number}) .stars"), "aria-label")
}

test "a lesson keeps its best stars, through a worse landing and a reload" {
  tab = take_helm("First landing")
  make_first_landing(tab)
  wait(6s)

  tab.click("Try again")
  tab.press("1")
  make_first_landing(tab)
  wait(6s)
  expect text_of(tab, "h2, .score .won") == "★★ | Moored, with a slip"

  tab.reload()
  expect stars_for(tab, 1) == "3 of 3 stars" and stars_for(tab, 2) == "0 of 3 stars"
}

test "giving up earns nothing" {
  tab = take_helm("First landing")
  wait(5s)
  tab.click("Stop and debrief")
  expect stars_for(tab, 1) == "0 of 3 stars"
  tab.reload()
  expect stars_for(tab, 1) == "0 of 3 stars"
}

test "the stars that are saved are the ones that were earned" {
  // With no fenders she's scraped, and a throw at the start falls short.
  (run, stars) = each(("0e", 1), ("0r0p0e", 2), ("0p0e", 3))
  tab = sail_at_helm("first_landing.{run}780d380c280d0r0D260s0E600", 55)
  expect text_of(tab, ".score .won") == "★".repeat(stars)
  tab.reload()
  expect stars_for(tab, 1) == "{stars} of 3 stars"
}

test "watching the skipper earns nothing" {
  tab = open_lesson("First landing")
  tab.click("Watch the skipper")
  tab.click(css(".freezes strong", text: "All fast"))
  expect stars_for(tab, 1) == "0 of 3 stars"
}

test "a logbook that can't be read counts as empty" {
  tab = open_lesson("First landing")
  tab.store(:local, "logbook", `{"best":{"first_landing":2}}`)
  expect stars_for(tab, 1) == "2 of 3 stars"
  tab.store(:local, "logbook", `{"best":{"first_landing":9}}`)
  tab.reload()
  expect stars_for(tab, 1) == "0 of 3 stars"
}

test "stars go to the lesson that was sailed, and going back to the debrief adds none" {
  tab = take_helm("The awkward side")

  // These are the skipper's orders, after a throw that falls short.
  for (keys, then) in [
    ("2 f f up right", 6s), ("m", 8.5s), ("n", 18s), ("left left left up", 4s),
    ("m down down", 6.5s), ("n 1 4", 10.5s), ("1 4", 10s),
  ] {
    for key in keys.words() { tab.press(key) }
    wait(then)
  }

  tab.click("Watch the skipper")
  tab.click("Back to your debrief")
  expect stars_for(tab, 1) == "0 of 3 stars" and stars_for(tab, 2) == "2 of 3 stars"
}
