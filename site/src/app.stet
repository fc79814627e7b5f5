import widgets/tooltips
import ./sound/speaker { BrowserSpeaker, Speaker }
import ./views/pond { Pond }
import ./views/timeline { Timeline }
import ./views/transport { Transport }
import ./views/verdict { Verdict }

with Speaker = BrowserSpeaker {}

view Page() {
  <main class="page dark">
    <header><h1>"Ducklings Dare Each Other"</h1></header>
    <Pond/>
    <Transport/>
    <Timeline/>
    <Verdict/>
    <tooltips.Tooltips/>
  </main>
}
