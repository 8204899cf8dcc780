// The fenders and the lines.
import icons { Icon }
import ../rules/boat { Side }
import ../rules/lines { Lead, Line, Work }
import ../rules/world { World }
import ../state/session
import ../words/names

pub view FenderChoice(hung: Side?) {
  <section class="fenders">
    <h3 class="eyebrow">"Fenders" <kbd>"F"</kbd></h3>
    <div class="segmented" role="group" aria-label="Fenders">
      <FenderButton label="Port" side={:port} hung={hung}/>
      <FenderButton label="Stowed" side={none} hung={hung}/>
      <FenderButton label="Starboard" side={:starboard} hung={hung}/>
    </div>
  </section>
}

view FenderButton(label: Str, side: Side?, hung: Side?) {
  <button class="small" aria-pressed={side == hung} on.click={session.give(:fenders(side))}>
    {label}
  </button>
}

pub view LineControls(world: World) {
  <section class="lines">
    <h3 class="eyebrow">"Lines"</h3>
    <ul>
      for line in Line.all {
        <LineRow
          line={line}
          state={world.state(line)}
          lead={world.lead(line)}
          is_required={world.berth().required.has(line)}
          needs_shortening={world.lines_to_shorten().has(line)}
        />
      }
    </ul>
  </section>
}

view LineRow(
  line: Line,
  state: lines.State,
  lead: Lead,
  is_required: Bool,
  needs_shortening: Bool,
) {
  live verb = verb_for(state.next_work() else :pass)
  live is_ready = state is :in_hand(_) or (state == :aboard and lead.is_in_range())

  <li class={row_class(line)} class.ready={@is_ready} class.fast={state is :fast(_)}>
    <span class="key" aria-hidden="true">"{Int(line) + 1}"</span>
    <div>
      <strong>{line.label}</strong>
      if is_required { <em>" required"</em> }
      <small class.slack={needs_shortening}>
        {names.line_state(state, lead, needs_shortening: needs_shortening)}
      </small>
    </div>
    <button
      class="small"
      aria-label="{@verb}: {line.label}"
      disabled={state.next_work() is none}
      on.click={session.work(line)}
    >
      {@verb}
    </button>
    <button
      class="small ghost icon"
      aria-label="Let go: {line.label}"
      data-tip="Let go"
      disabled={state.rope(lead) is none}
      on.click={session.give(:line(line, :let_go))}
    >
      <Icon name={icons.x}/>
    </button>
  </li>
}

table row_class(line: Line) -> Literal {
  :bow          => "line-bow"
  :bow_spring   => "line-bow_spring"
  :stern_spring => "line-stern_spring"
  :stern        => "line-stern"
}

table verb_for(work: Work) -> Str {
  :pass      => "Pass"
  :make_fast => "Make fast"
  :ease      => "Ease"
  :let_go    => "Let go"
}
