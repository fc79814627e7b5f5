import ./views/timeline { Timeline }

view Page() {
  <main class="page dark">
    <header><h1>"Ducklings Dare Each Other"</h1></header>
    <Timeline/>
  </main>
}
