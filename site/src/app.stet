import ./chart/camera
import ./chart/chart { Chart }
import ./rules/world { World }

const start = World(:homecoming)

view Page() {
  <main class="dark"><Chart world={start} frame={camera.following(start.boat)}/></main>
}
