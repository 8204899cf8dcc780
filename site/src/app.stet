import widgets/toasts
import widgets/tooltips
import ./state/keys
import ./state/session
import ./views/briefing { BriefingScreen }
import ./views/debriefing { DebriefScreen }
import ./views/header { Header }
import ./views/sailing { SailingScreen }

live screen = (session.lesson, session.phase == :briefing, session.phase == :debrief)

// On a phone, the button that leads to the next screen may be a long way down.
task show_top {
  restart on @screen

  Window.scroll_to("top")
}

view Page() {
  <div id="top" class="app dark" on.keydown={keys.press(event)}>
    <Header/>
    <main>
      match session.phase {
        :briefing => <BriefingScreen/>
        :sailing | :paused => <SailingScreen/>
        :debrief => <DebriefScreen/>
      }
    </main>
    <toasts.ToastList/>
    <tooltips.Tooltips/>
  </div>
}
