// Birthdays and other occasions, and when to mail a card for each.
import icons { Icon }
import locale
import time { Date }
import unicode
import ./calendar { to_date }
import ./cards { DayOfMonth, Month, Plan, days_to_spare }
import ./clock
import ./draft { Draft }
import ./editor
import ./state
import ./words

// Every month has all of its days in this year.
const leap_year = 2024

pub view CardsPanel() {
  var is_adding = false

  <section id="cards" class="sheet panel" tabindex="-1">
    <header>
      <h2><Icon name={icons.cake}/>"Cards to mail"</h2>
      if not @is_adding {
        <button class="small ghost" on.click={@is_adding = true}>
          <Icon name={icons.plus}/>"Add a day"
        </button>
      }
    </header>
    if state.card_plans.is_empty() and not @is_adding {
      <p class="muted">"Add {state.log.name}’s birthday to see when to mail a card."</p>
    }
    for plan in state.card_plans key plan.occasion.id { <Card plan={plan}/> }
    if @is_adding { <OccasionForm on.done={@is_adding = false}/> }
  </section>
}

view Card(plan: Plan) {
  live date = to_date(plan.day)

  fn log_card() {
    about = "{plan.occasion.name} card"
    editor.open(Draft { ..Draft(:outward, clock.today), about, card_for: plan.card() })
  }

  <article class="occasion">
    <div class="stamp"><small>{locale.date(@date, :short_month)}</small>" {@date.day}"</div>
    <div class="advice">
      <h3>{plan.occasion.name}</h3>
      <p class="verdict">{verdict(plan)}</p>
      <p class="why">{reason(plan)}</p>
      <div class="row">
        if plan.advice is not :mailed(_) {
          <button
            class="small"
            aria-label="Log the card for {plan.occasion.name}"
            on.click={log_card()}
          >
            "Log the card"
          </button>
        }
        <button
          class="small ghost"
          aria-label="Remove {plan.occasion.name}"
          on.click={state.remove_occasion(plan.occasion.id)}
        >
          "Remove"
        </button>
      </div>
    </div>
  </article>
}

fn verdict(plan: Plan) -> Text {
  match plan.advice {
    :mail_by(day) => "Mail it by {locale.date(to_date(day), :weekday)}, {words.date(day)}"
    :hurry => "Mail it today"
    :too_late(_) => "A card is likely to be late"
    :mailed(trip) => "Mailed {words.date(trip.letter.written)}"
  }
}

fn reason(plan: Plan) -> Text {
  delay = state.report.delays.outward
  match plan.advice {
    :mail_by(day) => {
      allowed = if delay.basis == :guess {
        "a guess of {words.days(delay.slow)}"
      } else {
        words.days(delay.slow)
      }

      "That’s {words.from_now(day)}. It allows {allowed} for slow mail, and {days_to_spare} to spare."
    }
    :hurry => "The safe day has passed, but it should be in time if the mail isn’t slow."
    :too_late(lands) => "One mailed today would get there about {words.date(lands)}."
    :mailed(trip) => "{words.progress(trip)}."
  }
}

view OccasionForm(on.done) {
  var name = if state.log.occasions.is_empty() { "Birthday" } else { "" }
  var month: Month = 1
  var day: DayOfMonth? = none
  var problem: Text? = none

  fn save() {
    trimmed = unicode.trim(@name)
    if trimmed.is_empty() {
      @problem = "Say what the occasion is."
    } else if @day is some(entered) and Date.of(leap_year, @month, entered) is not none {
      state.add_occasion(trimmed, @month, entered)
      on.done()
    } else {
      @problem = "Enter a day that {locale.month_name(@month)} has."
    }
  }

  <form class="inline-form" novalidate on.submit={save()}>
    <label class="name">"Occasion" <input autofocus maxlength="30" value={edit @name}/></label>
    <label>
      "Month"
      <select value={edit @month}>
        for number in 1..=12 {
          <option value="{number}">{locale.month_name(number)}</option>
        }
      </select>
    </label>
    <label class="day">"Day" <input inputmode="numeric" value={edit @day}/></label>
    if @problem is some(message) { <p class="danger" role="alert">{message}</p> }
    <div class="row">
      <button class="primary">"Add"</button>
      <button type="button" class="ghost" on.click={on.done()}>"Cancel"</button>
    </div>
  </form>
}
