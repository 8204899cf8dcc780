// The controls that set Your day.
import ../rules/boat { Side }
import ../rules/compass { Point }
import ../rules/day { Gap, Knots, Stream, Tenths }
import ../rules/dials { Dials }
import ../state/session
import ../words/days

// The gap's slider goes one step past the widest, which is an open quay.
const open_quay = day.widest_gap + 1

pub view DayControls() {
  live now = session.dials
  live today = @now.day()

  <div class="dials">
    <section>
      <h3 class="eyebrow">"Side to"</h3>
      <div class="segmented" role="group" aria-label="Side to the quay">
        for side in Side.all {
          <Choice
            label={days.side(side)}
            is_chosen={side == @now.side}
            on.click={session.set_dials(Dials { ..@now, side })}
          />
        }
      </div>
    </section>
    <section class.idle={@now.knots is none}>
      <Slider
        label="Wind"
        reading={days.wind(@today)}
        most={day.most_wind_knots}
        position={@now.knots else 0}
        on.slide={session.set_dials(Dials { ..@now, knots: Knots.of(value) })}
      />
      <label>
        <input
          type="checkbox"
          role="switch"
          checked={@now.is_gusting}
          on.change={session.set_dials(Dials { ..@now, is_gusting: checked })}
        />
        "Gusting"
      </label>
      <div class="segmented compass" role="group" aria-label="Wind from">
        for from in Point.all {
          <Choice
            label={from.label}
            is_chosen={from == @now.from}
            on.click={session.set_dials(Dials { ..@now, from })}
          />
        }
      </div>
    </section>
    <section class.idle={@now.tenths is none}>
      <Slider
        label="Current"
        reading={days.current(@today)}
        most={day.most_current_tenths}
        position={@now.tenths else 0}
        on.slide={session.set_dials(Dials { ..@now, tenths: Tenths.of(value) })}
      />
      <div class="segmented" role="group" aria-label="Current to">
        for to in [Stream.west, :east] {
          <Choice
            label="To {to.name}"
            is_chosen={to == @now.to}
            on.click={session.set_dials(Dials { ..@now, to })}
          />
        }
      </div>
    </section>
    <section>
      <Slider
        label="Gap"
        reading={days.gap(@today)}
        least={day.narrowest_gap}
        most={open_quay}
        position={@now.gap else open_quay}
        on.slide={session.set_dials(Dials { ..@now, gap: Gap.of(value) })}
      />
    </section>
  </div>
}

view Choice(label: Str, is_chosen: Bool, on.click) {
  <button class="small" aria-pressed={is_chosen} on.click={on.click()}>{label}</button>
}

view Slider(label: Str, reading: Str, least: Int = 0, most: Int, position: Int, on.slide: Int) {
  <div class="title"><h3 class="eyebrow">{label}</h3><span class="reading">{reading}</span></div>
  <input
    type="range"
    aria-label={label}
    aria-valuetext={reading}
    min={least}
    max={most}
    value={position}
    on.input={on.slide(value)}
  />
}
