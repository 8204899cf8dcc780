import icons { Icon }
import ../chart/arrows { Arrows }
import ../chart/camera
import ../chart/chart { Chart }
import ../chart/marks { ContactMark }
import ../state/review
import ../state/session
import ../words/names
import ../words/verdicts
import ./force_table { ForceTable }
import ./instruments { Instruments }
import ./stars { StarRow }
import ./tool { Tool }

pub view DebriefScreen() {
  <div class="stage">
    <FrozenChart/>
    <div class="strip">
      <p class="skipper" role="status">
        if review.freeze is some(freeze) { {verdicts.advice(freeze.event, review.shown)} }
      </p>
    </div>
  </div>
  <aside class="panel">
    <hgroup>
      <p class="eyebrow">
        "Debrief" <span class="score"><StarRow stars={review.report.stars()}/></span>
      </p>
      <h2>{verdicts.headline(review.report.stars())}</h2>
    </hgroup>
    <NextSteps/>
    <FreezeList/>
    <ForceTable world={review.shown}/>
  </aside>
}

view FrozenChart() {
  var shows_all = false
  live world = review.shown
  live frame = if @shows_all {
    camera.whole_harbor
  } else if review.chosen is none {
    camera.following(@world.boat)
  } else {
    camera.close_up(@world.boat)
  }

  <div class="sea">
    <Chart world={@world} frame={@frame} track={review.report.track}>
      if review.freeze?.event is some(:contact(contact)) {
        <ContactMark at={@world.boat.on_chart(contact.spot)}/>
      }
      <Arrows world={@world} frame={@frame}/>
    </Chart>
    <Instruments world={@world}/>
    <p class="settings glass">
      "{names.throttle(@world.helm.throttle)} · {names.wheel(@world.helm.wheel)}"
    </p>
    <div class="tools glass">
      <Tool label="Whole harbor" is_on={@shows_all} on.click={@shows_all = not @shows_all}>
        <Icon name={icons.zoom_out}/>
      </Tool>
    </div>
  </div>
}

view FreezeList() {
  live contacts = review.report.replay.world.contacts.all.size

  <section>
    <h3 class="eyebrow">"Moments · {@contacts.with_noun("contact", "contacts")}"</h3>
    <ol class="freezes">
      for index, freeze in review.report.freezes key index {
        <li>
          <button
            class="plain {freeze.event.tone().name}"
            aria-pressed={review.chosen == index}
            on.click={review.choose(index)}
          >
            <time>{names.clock(freeze.tick)}</time>
            <strong>{verdicts.title(freeze.event)}</strong>
            <small>{verdicts.detail(freeze.event)}</small>
          </button>
        </li>
      }
    </ol>
  </section>
}

view NextSteps() {
  live next = if review.report.stars() > 0 { session.lesson.next() } else { none }

  <div class="actions">
    if @next is some(next) {
      <button class="primary" on.click={session.choose(next)}>
        "Next lesson"<Icon name={icons.arrow_right}/>
      </button>
    }
    <button class.primary={@next is none} on.click={session.start()}>
      <Icon name={icons.rotate_ccw}/>"Try again"
    </button>
  </div>
}
