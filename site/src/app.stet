import ./chart { Chart }
import ./state

view Page() {
  <div class="page">
    <header class="masthead">
      <hgroup>
        <h1>"Letters Between Visits"</h1>
        <p>"Between home and {state.log.name}"</p>
      </hgroup>
    </header>
    <main>
      <section class="sheet exchange" aria-label="The exchange"><Chart/></section>
    </main>
  </div>
}
