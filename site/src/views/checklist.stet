import icons { Icon }
import ../rules/berth
import ../rules/world { World }

// What's left to do before the task is complete.
pub view Checklist(world: World) {
  live required = world.berth().required
  live secured = @required.count(line => world.is_secured(line))

  <ul class="checklist" aria-label="To finish">
    <Check label="In the box" is_met={world.berth().holds(world.boat)}/>
    <Check label="Lines {@secured}/{@required.size}" is_met={@secured == @required.size}/>
    <Check label="Neutral" is_met={world.helm.throttle == 0}/>
    <Check label="Still" is_met={berth.is_still(world.boat)}/>
    <li>
      <progress
        aria-label="Time moored"
        max={berth.hold_ticks}
        value={world.moored_ticks}
      ></progress>
    </li>
  </ul>
}

view Check(label: Str, is_met: Bool) {
  <li class.met={is_met} aria-label="{label}: {if is_met { "yes" } else { "not yet" }}">
    <Icon name={if is_met { icons.circle_check } else { icons.circle }}/>
    {label}
  </li>
}
