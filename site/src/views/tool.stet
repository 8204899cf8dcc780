import icons { Icon }
import ../state/pace

// A switch in the corner of the chart. Its child is its icon.
pub view Tool(label: Str, is_on: Bool, on.click, children: view()) {
  <button class="ghost small" aria-pressed={is_on} on.click={on.click()}>children() {label}</button>
}

// The helm and the debrief each have one, with a switch of its own.
pub view HurryTool(is_on: Bool, on.click) {
  <Tool label="{pace.hurried_speed}× speed" is_on={is_on} on.click={on.click()}>
    <Icon name={icons.fast_forward}/>
  </Tool>
}
