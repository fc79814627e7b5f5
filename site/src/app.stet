import widgets/toasts
import widgets/tooltips
import ./sound/metronome { BrowserMetronome, Metronome }
import ./sound/speaker { BrowserSpeaker, Speaker }
import ./views/editor { Editor }
import ./views/help
import ./views/opening { Offer }
import ./views/pond { Pond }
import ./views/settings { Settings }
import ./views/timeline { Timeline }
import ./views/toolbar { Toolbar }
import ./views/transport { Transport }
import ./views/verdict { Verdict }
import ./views/whole_day { WholeDay }

with Metronome = BrowserMetronome {}
with Speaker = BrowserSpeaker {}

view Page() {
  <main class="page" on.keydown={help.press(event)}>
    <header class="top">
      <hgroup>
        <h1>"Ducklings Dare Each Other"</h1>
        <p>"Swimmers sing. The others jump in when they see enough friends in the pond."</p>
      </hgroup>
      <Toolbar/>
    </header>
    <div class="stage">
      <Pond/>
      <div class="controls"><Transport/><Settings/></div>
      <WholeDay/>
      <Timeline/>
      <Verdict/>
    </div>
    <Editor/>
    <help.Help/>
    <Offer/>
    <toasts.ToastList/>
    <tooltips.Tooltips/>
  </main>
}
