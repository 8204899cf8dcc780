import ../rules/world { World }
import ../words/names

pub view Instruments(world: World) {
  live weather = world.setup.weather

  <dl class="instruments glass">
    <div><dt>"Time"</dt><dd class="time">{names.clock(world.tick)}</dd></div>
    <div><dt>"Speed"</dt><dd>{names.knots(world.boat.speed())}</dd></div>
    <div><dt>"Wind"</dt><dd>{names.wind(@weather.wind_at(world.tick))}</dd></div>
    <div><dt>"Current"</dt><dd>{names.current(@weather.current)}</dd></div>
  </dl>
}
