// Links that hold a whole attempt, after their "#".
import browser
import router
import widgets/toasts
import ../rules/tape_text
import ./review
import ./session

pub action copy_link() {
  skip if running

  here = "{window.location.origin}{window.location.pathname}"
  if await Clipboard.write("{here}#{tape_text.write(review.report.replay.tape)}") {
    toasts.show("Copied. The link replays this run.", kind: :success)
  } else {
    toasts.show("This browser wouldn't copy the link.", kind: :error)
  }
}

live linked = router.fragment()

task open_link {
  restart on @linked

  if @linked.is_empty() { return }
  if tape_text.parse(@linked) is some(tape) {
    session.watch_friend(tape)
  } else {
    toasts.show("That link doesn't hold a run that can be replayed.", kind: :error)
  }

  // Otherwise a reload would bring the run back, after the person has moved on.
  router.replace("#")
}
