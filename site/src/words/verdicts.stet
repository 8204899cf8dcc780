// What the skipper says in the debrief.
import ../rules/approaches { Miss }
import ../rules/contacts { Contact }
import ../rules/debrief { Event, Stars }
import ../rules/hull { Fenders }
import ../rules/lines
import ../rules/setup { Setup }
import ../rules/timeline { Timeline }
import ../rules/units { knot }
import ../rules/world { LineMishap, World }
import ./names

pub table headline(stars: Stars) -> Str {
  0 => "Not moored yet"
  1 => "Moored, with damage"
  2 => "Moored, with a slip"
  3 => "Sweetly done"
}

pub fn title(event: Event) -> Text {
  match event {
    :contact(contact) => names.contact(contact)
    :miss(_) => "Missed approach"
    :mishap(trouble) => names.mishap(trouble)
    :ending(some(:complete)) => "All fast"
    :ending(some(:left_harbor)) => "Left the harbor"
    :ending(some(:out_of_time)) => "Out of time"
    :ending(none) => "Stopped here"
  }
}

pub fn detail(event: Event) -> Text {
  match event {
    :contact(contact) => "{contact.part.name}, {names.knots(contact.speed)}"
    :miss(miss) => "{miss.distance.to_fixed(1)} m off"
    :mishap(_) | :ending(_) => ""
  }
}

// This goes by how things were for a throw, or at a contact's worst instant. Either can be a second
// before its freeze.
pub fn advice(event: Event, timeline: Timeline) -> Text {
  match event {
    :contact(contact) => on_contact(contact, timeline.at(contact.worst_tick - 1).fenders)
    :miss(miss) => on_miss(miss, timeline.tape.exercise.setup())
    :mishap(trouble) => on_mishap(trouble, timeline)
    :ending(some(:complete)) => "In the box, in neutral and made fast. That's a boat alongside."
    :ending(some(:left_harbor)) => "The berth is back there. Next time, slow down and turn sooner."
    :ending(_) => "Still to do: {still_to_do(timeline.at(timeline.end)).join(", ")}."
  }
}

fn on_contact(contact: Contact, fenders: Fenders) -> Text {
  speed = names.knots(contact.speed)
  match (contact.surface, contact.severity()) {
    (:fender, :kiss) => "A touch at {speed}. That's what fenders are for."
    (:fender, :bump) => {
      knots = names.over(contact.speed / knot, limit: contacts.gentle_speed / knot)
      "The fender took it, at {knots} kn. Aim for half a knot or less."
    }
    (:fender, _) => "No fender is made for {speed}. Take the way off her much sooner."
    (:hull, _) => "Bare hull, at {speed}. {why_unprotected(contact, fenders)}"
  }
}

fn why_unprotected(contact: Contact, fenders: Fenders) -> Str {
  spot = contact.spot
  side = fenders.side else return "The fenders were stowed, so hang them before you come in."
  if spot.y * side.sign < -0.8 { return "The fenders were on her other side." }
  if spot.x.abs() > 3.0 {
    return "Fenders don't cover her ends, so straighten up before she touches."
  }

  if not fenders.are_out() {
    return "The fenders were still going out, so hang them sooner."
  }

  "The fenders couldn't keep that off. Leave more room, and go slower."
}

fn on_miss(miss: Miss, setup: Setup) -> Text {
  speed = names.knots(miss.speed)
  match miss.cause {
    :overshot => "She was still making {speed} here, and ran on past. Go astern sooner."
    :backed_past =>
      "She was making {speed} astern here, and backed on past. Come out of astern sooner."
    :blown_away =>
      "This was her closest, and then the wind took her. Get a line fast, and motor on it."
    :swept_away => {
      end = if setup.berth.side.has_astern(setup.weather.current.x) { "stern" } else { "bow" }
      "This was her closest, and then the current took her. Get the {end} line fast sooner."
    }
    :stood_off => "This was her closest before she drew off again. Going round beats forcing it."
  }
}

fn on_mishap(trouble: LineMishap, timeline: Timeline) -> Text {
  match trouble.mishap {
    :fell_short => {
      thrown = timeline.at(trouble.tick - lines.flight_ticks).lead(trouble.line)
      if thrown.is_in_range() {
        return "It was green for the throw, but she drew out of range while it flew. Slow her first."
      }

      distance = names.over(thrown.distance(), limit: lines.throwing_range)
      "The bollard was {distance} m away, and a throw carries {lines.throwing_range} m. Wait for green."
    }
    :parted => "A rope isn't a brake. Slow her first, and take up the strain gently."
  }
}

fn still_to_do(frozen: World) -> List<Text> {
  var jobs = List<Text>()
  if not frozen.berth().holds(frozen.boat) {
    jobs.push("get her into the box {frozen.berth().side.name} side to")
  }

  loose = frozen.berth().required.count(line => frozen.state(line) is not :fast(_))
  if loose > 0 { jobs.push("make {loose.with_noun("line", "lines")} fast") }
  slack = frozen.lines_to_shorten().size
  if slack > 0 { jobs.push("shorten {slack.with_noun("line", "lines")}") }
  if frozen.helm.throttle != 0 { jobs.push("go to neutral") }
  jobs.push("lie still for five seconds")
  jobs
}
