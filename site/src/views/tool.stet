// A switch in the corner of the chart. Its child is its icon.
pub view Tool(label: Str, is_on: Bool, on.click, children: view()) {
  <button class="ghost small" aria-pressed={is_on} on.click={on.click()}>children() {label}</button>
}
