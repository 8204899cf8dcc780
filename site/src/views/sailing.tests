import test_tabs { wait }
import ../helpers { sail_at_helm, take_helm, text_of }

with test_tabs

test "a boat that's too fast is told to go astern, and to go ahead once she's backing" {
  tab = take_helm("First landing")
  tab.click("Port")
  tab.click("Slow ahead")
  wait(22.25s)
  expect text_of(tab, ".time, .skipper") == "0:22 | That's too fast. Go astern to slow her."
  wait(3s)
  tab.click("Neutral")
  wait(7s)
  tab.click("Half astern")
  wait(12s)
  expect text_of(tab, ".time, .skipper") == "0:44 | That's too fast astern. Go ahead to slow her."
}

test "the skipper remarks on a kiss that turns into a bump" {
  tab = sail_at_helm("first_landing.0p0e761d202c388d0r0D228a234s0E107", 46)
  expect text_of(tab, ".time, .skipper")
    == "0:46 | Bumped the quay. We'll look at that in the debrief."
}
