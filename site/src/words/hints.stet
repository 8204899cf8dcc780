// All that the skipper can say at the helm. coach.stet decides which.
import ../rules/boat { Side }
import ../rules/contacts { Contact }
import ../rules/lines { Line }
import ../rules/world { LineMishap }
import ./names

pub type Way = ahead | astern

pub type Hint =
  | knock(Contact)
  | mishap(LineMishap)
  | settle
  | hang_fenders(Side)
  | go_astern
  | go_ahead
  | approach
  | pass_a_line
  | turn_round
  | short_of_box
  | past_box
  | motor_on_spring
  | use_the_spring
  | spring_wont_reach
  | ease(Line)
  | make_fast(Line)
  | haul_in(Line)
  | get_ashore(Line)
  | nudge(Line, Way)
  | go_to_neutral
  | lie_still

pub fn Hint.words(self) -> Text {
  match self {
    :knock(contact) => "{names.contact(contact)}. We'll look at that in the debrief."
    :mishap(trouble) => "{names.mishap(trouble)}. Coil it and try again."
    :settle => "That's it. Hands off, and let her settle."
    :hang_fenders(side) => "Hang the fenders on her {side.name} side."
    :go_astern => "That's too fast. Go astern to slow her."
    :go_ahead => "That's too fast astern. Go ahead to slow her."
    :approach => "Work her toward the box, no faster than you'd care to hit it."
    :pass_a_line =>
      "A green number is a bollard within a throw. Stop her at the berth, and pass a line."
    :turn_round => "She's the wrong way round. Let go, and turn her."
    :short_of_box => "She's short of the box. Ease any line that holds her back, and nudge ahead."
    :past_box => "She's past the box. Ease any line that holds her there, and nudge astern."
    :motor_on_spring => "Steer away from the quay, and motor slow ahead against the spring."
    :use_the_spring =>
      "The crew haul her in while a line is in hand. If they can't, make the bow spring fast."
    :spring_wont_reach =>
      "The crew haul her in while a line is in hand. The bow spring won't reach from here."
    :ease(line) => "Ease the {name_of(line)}. It's too slack to hold her."
    :make_fast(line) => "Make the {name_of(line)} fast."
    :haul_in(line) => "Let the crew haul in the {name_of(line)}."
    :get_ashore(line) => "Get the {name_of(line)} ashore."
    :nudge(line, way) =>
      "The {name_of(line)} won't reach. Nudge {way.name} until its number is green."
    :go_to_neutral => "All fast. Put her in neutral."
    :lie_still => "Wait for her to lie still."
  }
}

fn name_of(line: Line) -> Text { line.label.lower_ascii() }
