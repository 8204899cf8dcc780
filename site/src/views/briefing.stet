import icons { Icon }
import ../chart/camera
import ../chart/chart { Chart }
import ../rules/berth { Berth }
import ../rules/debrief { Debrief }
import ../rules/lessons { Lesson }
import ../rules/lines
import ../state/session
import ../words/briefings
import ../words/demonstrations
import ./boat_diagram { BoatDiagram }
import ./instruments { Instruments }
import ./next_steps { WatchButton }

pub view BriefingScreen(lesson: Lesson) {
  live world = session.attempt.world
  live briefing = briefings.of(lesson)
  live suggested = Debrief(demonstrations.tape(lesson)).track

  <div class="stage">
    <div class="sea">
      <Chart world={@world} frame={camera.following(@world.boat)} track={@suggested}/>
      <p class="legend caption glass">"The dots are the skipper's way in."</p>
      <Instruments world={@world}/>
    </div>
  </div>
  <aside class="panel">
    <hgroup>
      <p class="eyebrow">"Lesson {Int(lesson) + 1} · {@world.berth().side.name} side to"</p>
      <h2>{@briefing.title}</h2>
    </hgroup>
    <p class="story">{@briefing.story}</p>
    <ol>
      for step in @briefing.steps { <li>{step}</li> }
    </ol>
    <Goal berth={@world.berth()}/>
    <div class="actions">
      <HelmButton/>
      <WatchButton lesson={lesson}/>
    </div>
    <BoatDiagram berth={@world.berth()}/>
  </aside>
}

pub view Goal(berth: Berth) {
  live required = berth.required.map(line => line.label.lower_ascii()).join(", ")

  <p class="goal">
    "You're done when she lies still in the box for five seconds, in neutral, with these made "
    "fast and no more than {lines.slack_limit} m slack: "
    <strong>{@required}</strong>
    "."
  </p>
}

pub view HelmButton() {
  <button class="primary" on.click={session.start()}>
    <Icon name={icons.ship_wheel}/>"Take the helm"
  </button>
}
