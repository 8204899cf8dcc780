// The forces as people see them. The arrows and the table are both drawn from this one list.
import ../rules/force { Force, Source }
import ../rules/world { World }
import ./names

pub data Reading {
  key name: Text,
  force: Force,
  kilograms: Int,
  // In kilogram meters, to starboard.
  turning: Int,
}

// The strongest comes first. One that rounds to nothing is left out.
pub fn of(world: World) -> List<Reading> {
  all = forces_by_name(world).map((name, force) => Reading {
    name,
    force,
    kilograms: names.kilograms(force.push.length()),
    turning: names.kilograms(force.turning_about(world.boat.position)),
  })

  all
    .filter(reading => reading.kilograms != 0 or reading.turning != 0)
    .sorted_by(reading => -reading.kilograms)
}

// Two corners of the bow can press on the quay at once, and those are shown as one force.
fn forces_by_name(world: World) -> Map<Text, Force> {
  var found = Map<Text, Force>()
  for force in world.forces() {
    name = name_of(force.source)
    found[name] = found.get(name)?.joined(force) else force
  }

  found
}

fn name_of(source: Source) -> Text {
  match source {
    :engine => "Engine"
    :prop_walk => "Prop walk"
    :rudder => "Rudder"
    :wind => "Wind"
    :current => "Current"
    :drag => "Water drag"
    :line(line) => line.label
    :fender(part) => "{names.part(part)} fender"
    :impact(part) => "{names.part(part)} impact"
  }
}

pub fn color_of(source: Source) -> Literal {
  match source {
    :engine => "#8df58f"
    :prop_walk => "#ff9bdc"
    :rudder => "#c7b3ff"
    :wind => "#ffffff"
    :current => "#5ff0dd"
    :drag => "#86c5ff"
    :line(_) => "#ffd84d"
    :fender(_) => "#ffb070"
    :impact(_) => "#ff7a68"
  }
}
