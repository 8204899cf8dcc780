import icons { Icon }
import ../chart/camera
import ../chart/chart { Chart }
import ../state/session
import ../words/coach
import ./checklist { Checklist }
import ./deck_controls { FenderChoice, LineControls }
import ./helm_controls { Throttle, Wheel }
import ./instruments { Instruments }

pub view SailingScreen() {
  live world = session.attempt.world

  <div class="stage">
    <div class="sea">
      <Chart world={@world} frame={camera.following(@world.boat)}/>
      <Instruments world={@world}/>
      <div class="tools glass">
        <button
          class="ghost small"
          aria-pressed={session.is_hurried}
          on.click={session.toggle_hurry()}
        >
          <Icon name={icons.fast_forward}/>"3× speed"
        </button>
        <button
          class="ghost small"
          aria-pressed={session.phase == :paused}
          on.click={session.toggle_pause()}
        >
          <Icon name={icons.pause}/>"Pause"
        </button>
      </div>
    </div>
    <div class="strip">
      <p class="skipper" role="status">{coach.hint(@world)}</p>
      <Checklist world={@world}/>
    </div>
  </div>
  <aside class="panel">
    <h2 class="sr-only">"At the helm"</h2>
    <div class="pair"><Throttle helm={@world.helm}/><Wheel helm={@world.helm}/></div>
    <FenderChoice hung={@world.fenders.side}/>
    <LineControls world={@world}/>
    <div class="actions">
      <button on.click={session.start()}><Icon name={icons.rotate_ccw}/>"Start over"</button>
    </div>
  </aside>
}
