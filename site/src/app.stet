import widgets/toasts
import widgets/tooltips
import ./state/keys
import ./state/session
import ./views/briefing { BriefingScreen }
import ./views/debriefing { DebriefScreen }
import ./views/header { Header }
import ./views/sailing { SailingScreen }

view Page() {
  <div class="app dark" on.keydown={keys.press(event)}>
    <Header/>
    <main>
      match session.phase {
        :briefing => <BriefingScreen/>
        :sailing | :paused => <SailingScreen/>
        :debrief => <DebriefScreen/>
      }
    </main>
    <toasts.ToastList/>
    <tooltips.Tooltips/>
  </div>
}
