import icons { Icon }
import widgets/dialog
import widgets/shortcuts
import ../state/keys
import ../state/session

pub view HelpButton() {
  var is_open = false

  <button
    class="ghost"
    on.click={
      session.pause()
      @is_open = true
    }
  >
    <Icon name={icons.life_buoy}/>
    "Help"
  </button>
  if @is_open {
    <dialog.Dialog class="help" aria-label="How she handles" on.close={@is_open = false}>
      <div class="columns">
        <section>
          <Handling/>
          <h2>"Keys in the debrief"</h2>
          <shortcuts.Sheet commands={keys.in_the_debrief}/>
        </section>
        <section>
          <h2>"Keys at the helm"</h2>
          <shortcuts.Sheet commands={keys.at_the_helm}/>
        </section>
      </div>
      <button class="ghost icon close" aria-label="Close" on.click={@is_open = false}>
        <Icon name={icons.x}/>
      </button>
    </dialog.Dialog>
  }
}

view Handling() {
  <h2>"How she handles"</h2>
  <p>
    <strong>"The rudder "</strong>
    "needs moving water. At rest, put the wheel over and give a burst ahead."
  </p>
  <p>
    <strong>"Prop walk "</strong>
    "kicks her stern to port whenever she's in reverse."
  </p>
  <p>
    <strong>"A line "</strong>
    "can be passed when its bollard's number is green, and falls short if that isn't so a second "
    "later, when it lands. In hand, the crew haul in the slack, but can only hold 15 kg. Made "
    "fast, it keeps its length and you can motor against it. Ease puts it back in hand. "
    "A required line only counts when it's fast with at most 1 m of slack."
  </p>
  <p>
    <strong>"Fenders "</strong>
    "take two seconds to hang. A touch on one at up to half a knot is a kiss, and costs nothing."
  </p>
  <p>
    <strong>"Stars: "</strong>
    "one for mooring her, two if nothing was scraped, crashed into or parted, and three if there "
    "was no bump, short throw or missed approach either."
  </p>
}
