import test_tabs { open_tab, wait }
import ../helpers { crash_and_debrief, text_of }

with test_tabs

test "a friend who opens the link gets the identical list of contacts" {
  tab = crash_and_debrief()
  tab.click("Copy link")
  copied = tab.copied() else panic("nothing was copied")
  (_, some(run)) = copied.cut('#') else panic("the link holds no run")

  friend = open_tab("/#{run}", browser: "friend")
  expect friend.is_visible("Crashed into the quay") and not friend.is_visible("Retake last 10 s")
  expect text_of(friend, ".freezes button") == text_of(tab, ".freezes button")
}

test "a link opens its own lesson, and isn't opened again by a reload" {
  tab = open_tab("/#ferry_glide.0e80")
  expect text_of(tab, "nav [aria-current] > span") == "Ferry glide"
  tab.reload()
  expect text_of(tab, "h2") == "First landing"
}

test "a damaged link says so, and leaves the page usable" {
  tab = open_tab("/#first_landing.0e5Z")
  expect tab.is_visible("That link doesn't hold a run that can be replayed.")
  expect tab.is_visible("Take the helm")
}

test "the longest run, which leans on the quay for ten minutes, opens and plays" {
  set_time_limit(120s)
  tab = open_tab("/")
  tab.visit("/#blown_on.0p0e700d23300")
  expect tab.is_visible("Out of time")
  wait(2.5s)
  expect text_of(tab, ".time") == "0:02"
}

test "a link that was edited to go on after she's moored ends where she was moored" {
  tab = open_tab("/#first_landing.0p0e780d380c280d0r0D260s0E600g400")
  expect text_of(tab, ".freezes strong") == "Kissed the quay | Kissed the quay | All fast"
  expect text_of(tab, ".freezes li:last-child time, .transport time") == "0:47 | 0:47"
  expect text_of(tab, "h2, .score .won") == "★★★ | Sweetly done"

  // They're a friend's stars, so the logbook doesn't get them.
  expect text_of(tab, "nav button:first-child .won") == ""
}
