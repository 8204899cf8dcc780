// The keyboard. One list of commands feeds both the keys and the help sheet.
import widgets/shortcuts { Command }
import ../rules/boat { Side }
import ../rules/lines { Line }
import ../rules/units { ticks_per_second }
import ./review
import ./session

pub type Act =
  | throttle_by(Int)
  | neutral
  | wheel_by(Int)
  | midships
  | fenders
  | work(Line)
  | pause
  | hurry
  | forces
  | play
  | skip(ticks: Int)

pub const at_the_helm: List<Command<Act>> = [
  Command { id: :throttle_by(1), label: "Throttle ahead", keys: "up" },
  Command { id: :throttle_by(-1), label: "Throttle astern", keys: "down" },
  Command { id: :neutral, label: "Neutral", keys: "n" },
  Command { id: :wheel_by(-1), label: "Wheel to port", keys: "left" },
  Command { id: :wheel_by(1), label: "Wheel to starboard", keys: "right" },
  Command { id: :midships, label: "Wheel to midships", keys: "m" },
  Command { id: :fenders, label: "Fenders to port, to starboard or in", keys: "f" },
  Command { id: :work(:bow), label: "Bow line: pass, make fast or ease", keys: "1" },
  Command { id: :work(:bow_spring), label: "The same for the bow spring", keys: "2" },
  Command { id: :work(:stern_spring), label: "The same for the stern spring", keys: "3" },
  Command { id: :work(:stern), label: "The same for the stern line", keys: "4" },
  Command { id: :pause, label: "Pause or go on", keys: "p" },
  Command { id: :hurry, label: "Triple speed", keys: "t" },
  Command { id: :forces, label: "Show or hide the forces", keys: "v" },
]

pub const in_the_debrief: List<Command<Act>> = [
  Command { id: :play, label: "Play or freeze", keys: "p" },
  Command { id: :skip(-ticks_per_second), label: "Back a second", keys: "left" },
  Command { id: :skip(ticks_per_second), label: "On a second", keys: "right" },
]

live commands: List<Command<Act>> = match session.phase {
  :briefing => []
  :sailing | :paused => at_the_helm
  :debrief => in_the_debrief
}

var listener = shortcuts.Listener()

pub fn press(event: KeyEvent) {
  act = @listener.press(event, @commands) else return

  // Leaning on a key mustn't run the throttle up to full.
  if event.repeat and act is not (:wheel_by(_) | :skip(_)) { return }
  perform(act)
}

fn perform(act: Act) {
  now = session.attempt.world
  match act {
    :throttle_by(step) => session.set_throttle(now.helm.throttle + step)
    :neutral => session.set_throttle(0)
    :wheel_by(step) => session.set_wheel(now.helm.wheel + step)
    :midships => session.set_wheel(0)
    :fenders => session.give(:fenders(next_side(now.fenders.side)))
    :work(line) => session.work(line)
    :pause => session.toggle_pause()
    :forces => session.toggle_forces()
    :hurry => session.toggle_hurry()
    :play => review.toggle_play()
    :skip(ticks) => review.seek(review.cursor + ticks)
  }
}

table next_side(side: Side?) -> Side? {
  none             => :port
  some(:port)      => :starboard
  some(:starboard) => none
}
