import icons { Icon }
import ../chart/arrows { Arrows }
import ../chart/camera
import ../chart/chart { Chart }
import ../chart/marks { ContactMark }
import ../state/layout
import ../state/review
import ../state/session
import ../words/demonstrations
import ../words/names
import ../words/verdicts
import ./conditions { Conditions }
import ./force_table { ForceTable }
import ./instruments { Instruments }
import ./next_steps { NextSteps }
import ./stars { StarRow }
import ./tool { HurryTool, Tool }
import ./transport { Transport }

pub view DebriefScreen() {
  <div class="stage">
    <FrozenChart/>
    <div class="strip"><p class="skipper" role="status">{caption()}</p></div>
    <Transport/>
  </div>
  <aside class="panel">
    <hgroup>
      <p class="eyebrow">
        {heading_for(review.sailor)}
        <span class="score"><StarRow stars={review.report.stars()}/></span>
      </p>
      <h2>{verdicts.headline(review.report.stars())}</h2>
      if review.report.replay.tape.exercise is :day(day, _) { <p><Conditions day={day}/></p> }
    </hgroup>
    <NextSteps/>
    <FreezeList/>
    <ForceTable world={review.shown}/>
  </aside>
}

table heading_for(sailor: review.Sailor) -> Str {
  :you     => "Your debrief"
  :skipper => "The skipper's run"
  :friend  => "A shared run"
}

fn caption() -> Text {
  if review.freeze is some(freeze) { return verdicts.advice(freeze.event, review.report.timeline) }
  if review.sailor == :skipper and session.lesson is some(lesson) {
    return demonstrations.commentary(lesson, review.cursor)
  }

  "This is sailed again from the recorded controls. It freezes wherever something went wrong."
}

view FrozenChart() {
  var shows_all = false
  live world = review.shown
  live contact = if review.freeze?.event is some(:contact(shown)) { some(shown) } else { none }
  live whole_track = camera.showing(review.report.track.map(fix => fix.boat.position))
  live frame = if @shows_all {
    @whole_track
  } else if review.chosen is none {
    camera.following(@world.boat)
  } else {
    camera.close_up(@world.boat)
  }

  <div class="sea">
    <Chart world={@world} frame={@frame} track={review.report.track}>
      if @contact is some(contact) { <ContactMark at={@world.boat.on_chart(contact.spot)}/> }
      <Arrows world={@world} frame={@frame} contact={@contact}/>
    </Chart>
    <Instruments world={@world}/>
    <p class="settings caption glass">
      "{names.throttle(@world.helm.throttle)} · {names.wheel(@world.helm.wheel)}"
    </p>
    <div class="tools glass">
      <Tool label="Whole track" is_on={@shows_all} on.click={@shows_all = not @shows_all}>
        <Icon name={icons.zoom_out}/>
      </Tool>
      <HurryTool is_on={review.is_hurried} on.click={review.toggle_hurry()}/>
    </div>
  </div>
}

view FreezeList() {
  live contacts = review.report.replay.world.contacts.all.size

  task reveal_chosen {
    restart on review.chosen

    // A cramped debrief pins nothing, so scrolling to a moment would take the chart out of sight.
    if layout.is_cramped() { return }
    if review.chosen is some(index) { Window.scroll_into_view("freeze-{index}") }
  }

  <section>
    <h3 class="eyebrow">"Moments · {@contacts.with_noun("contact", "contacts")}"</h3>
    <ol class="freezes">
      for index, freeze in review.report.freezes key index {
        <li id="freeze-{index}">
          <button
            class="plain {freeze.event.tone().name}"
            aria-pressed={review.chosen == index}
            on.click={review.choose(index)}
          >
            <time>{names.clock(freeze.tick)}</time>
            <strong>{verdicts.title(freeze.event)}</strong>
            <small>{verdicts.detail(freeze.event)}</small>
          </button>
        </li>
      }
    </ol>
  </section>
}
