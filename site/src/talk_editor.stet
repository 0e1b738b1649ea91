// The form for recording a visit or a call, or correcting a record.
import ./calendar { to_date }
import ./clash { Clash }
import ./clock
import ./form_dialog { FormDialog }
import ./log { NoSuchTalk }
import ./refusal { Refusal }
import ./refusal_words { explain }
import ./selection
import ./state
import ./talk { Kind }
import ./talk_draft { TalkDraft }
import ./talk_fields { MarkFields, TickFields, ToldFields }
import ./words

var opened: TalkDraft? = none

pub fn open(draft: TalkDraft) { @opened = draft }

// A draft refers to letters by id, so one from the example mustn't reach the family's own log.
task close_with_example {
  restart on state.is_example

  @opened = none
}

pub view TalkEditor() {
  if @opened is some(initial) {
    <TalkForm initial={initial} on.close={@opened = none}/>
  }
}

view TalkForm(initial: TalkDraft, on.close) {
  var draft = copy initial
  var problem: Text? = none

  fn save() {
    id = state.save_talk(@draft) catch refusal {
      @problem = match refusal {
        NoSuchTalk(_) => "This record has been deleted since you opened it."
        Refusal(reason) => explain(reason, :record)
        Clash(clash) => words.contradiction(clash)
      }

      return
    }

    on.close()
    selection.show_talk(id)
  }

  <FormDialog
    heading="We talked with {state.log.name}"
    ink="together"
    save_label="Save record"
    has_typing={@draft != initial}
    problem={@problem}
    on.save={save()}
    on.close={on.close()}
  >
    <div class="occasion">
      <fieldset>
        <legend>"It was"</legend>
        <div class="kinds">
          for kind in Kind.all {
            <label>
              <input
                type="radio"
                name="kind"
                checked={@draft.kind == kind}
                on.change={@draft.kind = kind}
              />
              "A {kind.name}"
            </label>
          }
        </div>
      </fieldset>
      <label>
        "We talked on"
        <input type="date" max="{to_date(clock.today)}" value={edit @draft.date}/>
      </label>
    </div>
    <MarkFields draft={edit @draft}/>
    <TickFields draft={edit @draft}/>
    <ToldFields draft={edit @draft}/>
    <label>"A note (if you like)" <textarea value={edit @draft.note}></textarea></label>
  </FormDialog>
}
