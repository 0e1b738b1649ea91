import widgets/toasts
import ./chart { Chart }
import ./delay_panel { DelayPanel }
import ./missing_panel { MissingPanel }
import ./state

view Page() {
  <div class="page">
    <header class="masthead">
      <hgroup>
        <h1>"Letters Between Visits"</h1>
        <p>"Between home and {state.log.name}"</p>
      </hgroup>
    </header>
    <main>
      <section class="sheet exchange" aria-label="The exchange">
        <Chart/>
        <DelayPanel/>
      </section>
      <MissingPanel/>
    </main>
    <toasts.ToastList/>
  </div>
}
