import icons { Icon }
import ../state/review
import ../words/names

// Plays the replay, or moves through it. Each freeze has a pin along the slider.
pub view Transport() {
  live end = review.report.timeline.end

  // The worst are drawn last, so that they show where pins overlap.
  live pinned = review.report.freezes.sorted_by(freeze => Int(freeze.event.tone()))

  <div class="transport">
    <button class="small" on.click={review.toggle_play()}>
      if review.is_playing {
        <Icon name={icons.pause}/> "Freeze"
      } else {
        <Icon name={icons.play}/> "Play"
      }
    </button>
    <div class="scrubber">
      <div class="pins">
        for index, freeze in @pinned key index {
          <span
            class={freeze.event.tone().name}
            style.left="{100.0 * F64(freeze.tick) / F64(max(@end, 1))}%"
          ></span>
        }
      </div>
      <input
        type="range"
        aria-label="Time in the replay"
        aria-valuetext={names.clock(review.cursor)}
        min="0"
        max={@end}
        value={review.cursor}
        on.input={review.seek(value)}
      />
    </div>
    <time>{names.clock(@end)}</time>
  </div>
}
