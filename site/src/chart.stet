// The exchange, drawn as slanting lines between two timelines.
import locale
import ./calendar { to_date }
import ./cards { Plan }
import ./clock
import ./layout { Point, Span, home_y, outside, prison_y, share_traveled }
import ./pieces/seals { ReturnSeal, TalkSeal }
import ./selection
import ./state
import ./talk { Talk, is_visit_recorded }
import ./trip { Trip }
import ./words

const widest_frame = 1180

live upcoming = state.log.visits.map(day => Int(day)) + state.card_plans.map(plan => plan.day)
live span = Span(state.report.trips, state.talks, @upcoming, clock.today)

// Tab stops at one letter and the arrows reach the rest, since there may be hundreds.
live tab_stop = if selection.trip is some(chosen) {
  some(chosen.letter.id)
} else {
  state.report.trips.last()?.letter.id
}

live talk_tab_stop = if selection.talk is some(chosen) {
  some(chosen.id)
} else {
  state.talks.last()?.id
}

pub view Chart() {
  // The drawing opens with today three quarters of the way across, and goes back there if its start
  // moves, as when a backup is opened.
  task show_today {
    restart on @span.first

    if selection.has_choice { return }
    frame = min(Window.size().0, widest_frame)
    Window.scroll("timelines", max(0, @span.x(clock.today) - frame * 74 / 100), 0)
  }

  <div class="chart">
    <span class="lane-name prison">{state.log.name}</span>
    <span class="lane-name home">"Home"</span>
    if state.log.letters.is_empty() {
      <p class="invitation">
        <strong>"No letters yet."</strong>
        " Log the last few that you sent or received, and each will be drawn here as a line between you."
      </p>
    }
    <div id="timelines" class="frame" role="group" aria-label="Timelines">
      <svg class="marks" width={@span.width()} height={layout.height}>
        <Calendar/>
        for talk in state.talks { <TalkMark talk={talk}/> }
        for i, day in state.log.visits key i {
          if not is_visit_recorded(state.talks, day) { <Visit day={day}/> }
        }
        if selection.trip is some(chosen) { <Mentions chosen={chosen}/> }
        for trip in state.report.trips key trip.letter.id { <Flight trip={trip}/> }
        for i, crossing in state.report.crossings key i {
          point = @span.meeting_point(crossing)
          is_faded = is_faded_out(crossing.outward) or is_faded_out(crossing.homeward)
          <circle class="crossing" class.faded={is_faded} cx={point.x} cy={point.y} r="5"/>
        }
        for talk in state.talks { <TalkHandle talk={talk}/> }
      </svg>
    </div>
  </div>
}

view Calendar() {
  live now = @span.x(clock.today)

  <g aria-hidden="true">
    <rect class="future" x={@now} width={@span.width() - @now} height={layout.height}/>
    for day in @span.mondays() {
      x = @span.x(day)
      <line class="week" x1={x} y1={prison_y} x2={x} y2={home_y}/>
      <text class="tick" x={x} y={layout.height - 14}>{tick_label(day)}</text>
    }
    for y in [prison_y, home_y] {
      <line class="lane" x1="0" y1={y} x2={@span.width()} y2={y}/>
    }
    for plan in state.card_plans key plan.occasion.id {
      if plan.day < @span.last { <CardRoute plan={plan}/> }
    }
    <line class="today" x1={@now} y1="28" x2={@now} y2={layout.height - 34}/>
    <text class="flag" x={@now} y="20">"Today"</text>
  </g>
}

view Visit(day: Int) {
  <g class="visit" transform="translate({@span.x(day)} 0)" aria-hidden="true">
    <rect x="-5" y={prison_y - 5} width="10" height={home_y - prison_y + 10} rx="5"/>
    <VisitFlag/>
  </g>
}

view VisitFlag() {
  <text class="flag" y={prison_y - 32}>"Visit"</text>
  <line y1={prison_y - 27} y2={prison_y - 5}/>
}

view TalkMark(talk: Talk) {
  live line = @span.line_of_talk(state.talks, talk)

  <g
    class="talk {talk.kind.name}"
    transform="translate({@span.x(talk.day)} 0)"
    id="talk-{talk.id}"
    role="button"
    tabindex={if @talk_tab_stop == talk.id { 0 } else { -1 }}
    aria-label="{words.talk_title(talk)}."
    aria-pressed={selection.talk?.id == talk.id}
    data-tip={words.talk_title(talk)}
    on.click={selection.toggle_talk(talk.id)}
    on.keydown.enter={selection.toggle_talk(talk.id)}
    on.keydown.space.prevent={selection.toggle_talk(talk.id)}
    on.keydown.left.prevent={selection.step_talk(talk.id, -1)}
    on.keydown.right.prevent={selection.step_talk(talk.id, 1)}
    on.keydown.escape={selection.clear()}
  >
    <rect
      x="-5"
      y={@line.from.y - 5.0}
      width="10"
      height={@line.to.y - @line.from.y + 10.0}
      rx="5"
    />
    if talk.kind == :visit { <VisitFlag/> } else { <line y1={@line.from.y} y2={@line.to.y}/> }
  </g>
}

// This goes over the letters, so that their lines can't take a click that's meant for it. The
// keys go to the TalkMark.
view TalkHandle(talk: Talk) {
  live middle = @span.line_of_talk(state.talks, talk).at(0.5)

  // A seal is wider than a day, so those of neighboring days are at different heights.
  live y = @middle.y + (if talk.day % 2 == 0 { -11.0 } else { 11.0 })

  <g
    class="handle"
    transform="translate({@middle.x} {@y})"
    role="presentation"
    data-tip={words.talk_title(talk)}
    on.click={selection.toggle_talk(talk.id)}
  >
    <TalkSeal kind={talk.kind}/>
  </g>
}

// The way that a card would go, from the last safe day for mailing it to the day itself.
view CardRoute(plan: Plan) {
  <g class="card-route">
    if plan.advice is :mail_by(day) {
      line = @span.line(:outward, day, plan.day)
      <line x1={line.from.x} y1={line.from.y} x2={line.to.x} y2={line.to.y}/>
      <circle cx={line.from.x} cy={home_y} r="3.5"/>
      <text class="flag" x={line.from.x} y={home_y + 22}>"Mail a card"</text>
    }
    <path
      transform="translate({@span.x(plan.day)} {prison_y})"
      d="M0 -9 L2.6 -2.6 L9 0 L2.6 2.6 L0 9 L-2.6 2.6 L-9 0 L-2.6 -2.6 Z"
    />
    <text class="flag" x={@span.x(plan.day)} y={prison_y - 15}>{plan.occasion.name}</text>
  </g>
}

// The first week of each quarter gives the year too, so that it's never far out of sight.
fn tick_label(day: Int) -> Text {
  date = to_date(day)
  locale.date(date, if date.month % 3 == 1 and date.day <= 7 { :medium } else { :month_and_day })
}

fn is_faded_out(trip: Trip) -> Bool {
  selection.has_choice and not selection.related_ids.has(trip.letter.id)
}

view Mentions(chosen: Trip) {
  for other in state.report.trips key other.letter.id {
    if has_arc(other, chosen) {
      <path class="mention" d={@span.mention_arc(other, chosen)}/>
    }
    if has_arc(chosen, other) {
      <path class="mention" d={@span.mention_arc(chosen, other)}/>
    }
  }
}

// An arc starts where the mentioned letter landed, so one that came back has none.
fn has_arc(mentioned: Trip, reply: Trip) -> Bool {
  reply.letter.acknowledges(mentioned.letter)
    and mentioned.status is not :came_back(_)
    and mentioned.landing < reply.letter.written
}

view Flight(trip: Trip) {
  live id = trip.letter.id
  live open_questions = state.report.open_questions_in(@id)
  live line = @span.line_of(trip)
  live reached = @line.at(share_traveled(trip, clock.today))

  <g
    class="flight {trip.letter.direction.name}"
    class.faded={is_faded_out(trip)}
    id="letter-{@id}"
    role="button"
    tabindex={if @tab_stop == @id { 0 } else { -1 }}
    aria-label="{words.title(trip.letter)}. {words.progress(trip)}."
    aria-pressed={selection.is_chosen(@id)}
    data-tip={words.summary(trip.letter)}
    on.click={selection.toggle(@id)}
    on.keydown.enter={selection.toggle(@id)}
    on.keydown.space.prevent={selection.toggle(@id)}
    on.keydown.left.prevent={selection.step(@id, -1)}
    on.keydown.right.prevent={selection.step(@id, 1)}
    on.keydown.escape={selection.clear()}
  >
    <line class="target" x1={@line.from.x} y1={@line.from.y} x2={@reached.x} y2={@reached.y}/>
    <line
      class="path"
      class.guessed={trip.status is not :arrived(_)}
      x1={@line.from.x}
      y1={@line.from.y}
      x2={@reached.x}
      y2={@reached.y}
    />
    match trip.status {
      :arrived(_) | :had_by(_) => <circle class="landed" cx={@reached.x} cy={@reached.y} r="4.5"/>
      :awaiting_word => <circle class="unheard" cx={@reached.x} cy={@reached.y} r="4.5"/>
      :in_the_mail => {
        <line class="ahead" x1={@reached.x} y1={@reached.y} x2={@line.to.x} y2={@line.to.y}/>
        <circle class="moving" cx={@reached.x} cy={@reached.y} r="5"/>
      }
      :missing(_) => <Seal at={@reached} class="lost">"?"</Seal>
      :given_up => <Seal at={@reached} class="gone">"×"</Seal>
      :came_back(_) => <WayBack trip={trip} turn={@reached}/>
    }
    <Envelope at={@line.from}/>
    if @open_questions > 0 {
      <Seal at={outside(@line.from, 20.0)} radius={8} class="asks">"{@open_questions}"</Seal>
    }
  </g>
}

view WayBack(trip: Trip, turn: Point) {
  live home_x = @span.line_of(trip).to.x

  <g class.gone={trip.is_given_up()}>
    <line class="way-back" x1={turn.x} y1={turn.y} x2={@home_x} y2={home_y}/>
    <g transform="translate({turn.x} {turn.y})"><ReturnSeal/></g>
  </g>
}

view Envelope(at: Point) {
  <g class="envelope" transform="translate({at.x} {at.y})">
    <rect x="-10" y="-7" width="20" height="14" rx="2"/>
    <path d="M-8 -4.5 L0 1.5 L8 -4.5"/>
  </g>
}

view Seal(at: Point, radius: Int = 11, children: view(), ...g) {
  <g transform="translate({at.x} {at.y})" ...>
    <circle r={radius}/>
    <text y="4.2">children()</text>
  </g>
}
