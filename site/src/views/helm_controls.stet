// The throttle and the wheel.
import ../rules/helm { Helm, Notch }
import ../state/session
import ../words/names

const notches: List<Notch> = [3, 2, 1, 0, -1, -2, -3]

pub view Throttle(helm: Helm) {
  <section class="throttle">
    <h3 class="eyebrow">"Throttle" <kbd>"↑"</kbd> <kbd>"↓"</kbd></h3>
    <div class="gate" role="group" aria-label="Throttle">
      for notch in notches {
        <button
          class="plain"
          class.ahead={notch > 0}
          class.astern={notch < 0}
          aria-pressed={notch == helm.throttle}
          on.click={session.set_throttle(notch)}
        >
          {names.throttle(notch)}
        </button>
      }
    </div>
  </section>
}

pub view Wheel(helm: Helm) {
  <section class="steering">
    <h3 class="eyebrow">"Wheel" <kbd>"←"</kbd> <kbd>"→"</kbd></h3>
    <svg viewBox="-50 -50 100 100" aria-hidden="true">
      <g class="wheel" style.rotate="{helm.wheel * 35}deg">
        for spoke in 0..8 {
          <g transform="rotate({spoke * 45})" class.king={spoke == 0}>
            <path d="M0 0V-38" stroke-width="3"/>
            <path d="M0 -39V-46" stroke-width="6"/>
          </g>
        }
        <circle r="30" stroke-width="7"/>
        <circle class="king" r="4" stroke-width="8"/>
      </g>
    </svg>
    <output>{names.wheel(helm.wheel)}</output>
    <input
      type="range"
      aria-label="Wheel"
      aria-valuetext={names.wheel(helm.wheel)}
      min="-3"
      max="3"
      value={Int(helm.wheel)}
      on.input={session.set_wheel(value)}
    />
    <button class="small" on.click={session.set_wheel(0)}>"Center the wheel"</button>
  </section>
}
