import icons { Icon }
import ../chart/arrows { Arrows }
import ../chart/camera
import ../chart/chart { Chart }
import ../state/session
import ../words/coach
import ./checklist { Checklist }
import ./deck_controls { FenderChoice, LineControls }
import ./helm_controls { Throttle, Wheel }
import ./instruments { Instruments }
import ./tool { HurryTool, Tool }

pub view SailingScreen() {
  live world = session.attempt.world
  live frame = camera.following(@world.boat)

  <div class="stage">
    <div class="sea">
      <Chart world={@world} frame={@frame}>
        if session.shows_forces { <Arrows world={@world} frame={@frame}/> }
      </Chart>
      <Instruments world={@world}/>
      if session.phase == :paused {
        <p class="paused caption glass">
          "Paused. You can still give orders."
          <button class="primary small" on.click={session.toggle_pause()}>"Go on"</button>
        </p>
      }
      <div class="tools glass">
        <Tool label="Forces" is_on={session.shows_forces} on.click={session.toggle_forces()}>
          <Icon name={icons.move_up_right}/>
        </Tool>
        <HurryTool is_on={session.is_hurried} on.click={session.toggle_hurry()}/>
        <Tool label="Pause" is_on={session.phase == :paused} on.click={session.toggle_pause()}>
          <Icon name={icons.pause}/>
        </Tool>
      </div>
    </div>
    <div class="strip">
      <p class="skipper" role="status">{coach.hint(@world)}</p>
      <Checklist world={@world}/>
    </div>
  </div>
  <aside class="panel">
    <h2 class="sr-only">"At the helm"</h2>
    <div class="pair"><Throttle helm={@world.helm}/><Wheel helm={@world.helm}/></div>
    <FenderChoice hung={@world.fenders.side}/>
    <LineControls world={@world}/>
    <div class="actions">
      <button on.click={session.start()}><Icon name={icons.rotate_ccw}/>"Start over"</button>
      <button on.click={session.finish()}><Icon name={icons.flag}/>"Stop and debrief"</button>
    </div>
  </aside>
}
