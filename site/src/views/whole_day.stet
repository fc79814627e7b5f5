// The whole day at once, and the controls for a passage of it.
import ./passage_editor { PassageEditor }
import ./strip { Strip }

pub view WholeDay() {
  <section class="whole-day" aria-label="The whole day">
    <header>
      <h2>"The whole day"</h2>
      <PassageEditor/>
    </header>
    <Strip/>
  </section>
}
