import icons { Icon }
import ../chart/camera
import ../chart/chart { Chart }
import ../rules/day { Day }
import ../rules/exercise { Exercise }
import ../rules/vector { Vector }
import ../state/session
import ../words/days
import ./boat_diagram { BoatDiagram }
import ./briefing { Goal, HelmButton }
import ./day_controls { DayControls }
import ./instruments { Instruments }
import ./recent_day_list { RecentDayList }

// The chart has room for the neighbors of the widest gap, so it holds still while the gap is set.
const furthest_neighbors: List<Vector> =
  Exercise.forecast(Day { gap: day.widest_gap }).setup().neighbors.map(it => it.boat.position)

pub view DayBriefingScreen(today: Day) {
  live world = session.attempt.world

  <div class="stage">
    <div class="sea">
      <Chart world={@world} frame={camera.showing(furthest_neighbors + [@world.boat.position])}/>
      <Instruments world={@world}/>
    </div>
  </div>
  <aside class="panel">
    <div class="heading">
      <hgroup>
        <p class="eyebrow">"Set what's forecast"</p>
        <h2>{days.title}</h2>
      </hgroup>
      <button on.click={session.surprise()}><Icon name={icons.dices}/>"Surprise me"</button>
    </div>
    <DayControls/>
    <div class="outlook" role="status">
      if days.outlook(today) is some(outlook) { <p><Icon name={icons.wind}/>{outlook}</p> }
      if today.is_gusting() { <p><Icon name={icons.shuffle}/>{days.fresh_gusts}</p> }
      if days.warning(today) is some(warning) {
        <p class="caution"><Icon name={icons.triangle_alert}/>{warning}</p>
      }
    </div>
    <Goal berth={@world.berth()}/>
    <div class="actions"><HelmButton/></div>
    <RecentDayList today={today}/>
    <BoatDiagram berth={@world.berth()}/>
  </aside>
}
