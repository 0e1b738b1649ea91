import icons { Icon }
import widgets/dialog
import widgets/toasts
import widgets/tooltips
import ./cards_panel { CardsPanel }
import ./chart { Chart }
import ./clock
import ./delay_panel { DelayPanel }
import ./details { Details }
import ./draft { Draft }
import ./editor
import ./legend { Legend }
import ./letter_table { LetterTable }
import ./log_menu { LogMenu }
import ./missing_panel { MissingPanel }
import ./selection
import ./state
import ./talk_details { TalkDetails }
import ./talk_draft { TalkDraft }
import ./talk_editor
import ./talk_table { TalkTable }
import ./visit_panel { VisitPanel }
import ./welcome { Notices }

view Page() {
  <div class="page">
    <header class="masthead">
      <hgroup>
        <h1>"Letters Between Visits"</h1>
        <p>"Between home and {state.log.name}"</p>
      </hgroup>
      <div class="row">
        <button class="log outward" on.click={editor.open(Draft(:outward, clock.today))}>
          <Icon name={icons.send}/>"We sent a letter"
        </button>
        <button class="log homeward" on.click={editor.open(Draft(:homeward, clock.today))}>
          <Icon name={icons.mail_open}/>"A letter came"
        </button>
        <button class="log together" on.click={talk_editor.open(TalkDraft(clock.today))}>
          <Icon name={icons.messages_square}/>"We talked"
        </button>
        <LogMenu/>
      </div>
    </header>
    <main>
      <Notices/>
      <section class="sheet exchange" aria-label="The exchange">
        <Chart/>
        <Legend/>
        if selection.trip is some(trip) { <Details trip={trip}/> }
        if selection.talk is some(talk) { <TalkDetails talk={talk}/> }
        <DelayPanel/>
      </section>
      <div class="panels">
        <VisitPanel/>
        <div class="side"><MissingPanel/><CardsPanel/></div>
      </div>
      if not state.talks.is_empty() { <TalkTable/> }
      if not state.log.letters.is_empty() { <LetterTable/> }
    </main>
    <editor.Editor/>
    <talk_editor.TalkEditor/>
    <dialog.ConfirmDialog/>
    <toasts.ToastList/>
    <tooltips.Tooltips/>
  </div>
}
