// What the skipper says before each lesson.
import ../rules/lessons { Lesson }

pub data Briefing { title: Text, story: Text, steps: List<Text> }

pub fn of(lesson: Lesson) -> Briefing {
  match lesson {
    :first_landing => Briefing {
      title: "First landing",
      story: "Your friend swims the Channel on Saturday, and the pilot has just handed you the wheel. "
        + "The boat has one engine and no brakes. Luckily, it's flat calm.",
      steps: [
        "Hang the fenders to port, and creep in at a shallow angle with nudges of slow ahead.",
        "As the bow nears the quay, go astern. That stops her, and the propeller kicks the stern in.",
        "Pass the bow and stern lines, make them fast, and leave her in neutral.",
      ],
    }
    :wrong_side => Briefing {
      title: "The awkward side",
      story: "The fuel hose only reaches her starboard side. The propeller still kicks the stern to "
        + "port, and now that's away from the quay.",
      steps: [
        "Hang the fenders to starboard, and come in slowly, so that you need little astern.",
        "Near the berth, steer hard to port with a burst ahead, to start the stern swinging in.",
        "Then go astern, and let the kick cancel the swing.",
      ],
    }
    :blown_on => Briefing {
      title: "Blown on",
      story: "A breeze is blowing straight onto the quay, where the swimmer's feeds are waiting to be "
        + "loaded. It will park her for you, if you let it.",
      steps: [
        "Aim for a spot a boat's width outside the berth.",
        "The bow blows down first, so hold it up with a little starboard wheel.",
        "Stop level with the berth, and drift sideways onto your fenders.",
      ],
    }
    :ferry_glide => Briefing {
      title: "Ferry glide",
      story: "The tide is running along the quay, and the gap is short. With her bow into the stream, "
        + "she can steer while hardly moving over the ground.",
      steps: [
        "Motor up level with the berth, and hold her there between slow ahead and neutral.",
        "Angle the bow toward the quay. The current slides her in sideways.",
        "Straighten up, and make the bow line fast first, since it holds her against the stream.",
      ],
    }
    :blown_off => Briefing {
      title: "Spring her in",
      story: "The wind is blowing off the quay, harder than anyone can pull. One rope and the engine "
        + "will do what the crew can't.",
      steps: [
        "Come in steeply, and stop with the bow just short of the quay.",
        "Pass the bow spring and make it fast. Steer away from the quay and go slow ahead.",
        "She swings in and stays pinned. Make the other lines fast, and only then go to neutral.",
      ],
    }
    :homecoming => Briefing {
      title: "Home from France",
      story: "Fourteen hours in the water, and your swimmer is asleep on deck. There are gusts off the "
        + "quay, a tide, a short gap, and everybody's family is watching.",
      steps: [
        "Use the current to come in slowly, with the bow up into the wind.",
        "Get the bow spring on, and motor against it with the wheel to port.",
        "Make all four lines fast. Try not to wake the swimmer.",
      ],
    }
  }
}
