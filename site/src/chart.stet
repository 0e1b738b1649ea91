// The exchange, drawn as slanting lines between two timelines.
import locale
import ./calendar { to_date }
import ./clock
import ./layout { Point, Span, home_y, prison_y, share_traveled }
import ./state
import ./trip { Trip }
import ./words

const widest_frame = 1180

live span = Span(state.report.trips, clock.today)

// Scrolls the drawing until the day is this many percent of the way across.
fn scroll_to_day(day: Int, percent: Int) {
  frame = min(Window.size().0, widest_frame)
  Window.scroll("timelines", max(0, @span.x(day) - frame * percent / 100), 0)
}

pub view Chart() {
  task start_at_today { scroll_to_day(clock.today, 74) }

  <div class="chart">
    <span class="lane-name prison">{state.log.name}</span>
    <span class="lane-name home">"Home"</span>
    <div id="timelines" class="frame" tabindex="0" role="group" aria-label="Timelines">
      <svg width={@span.width()} height={layout.height}>
        <Calendar/>
        for trip in state.report.trips key trip.letter.id { <Flight trip={trip}/> }
        for i, crossing in state.report.crossings key i {
          point = @span.meeting_point(crossing)
          <circle class="crossing" cx={point.x} cy={point.y} r="5"/>
        }
      </svg>
    </div>
  </div>
}

view Calendar() {
  live now = @span.x(clock.today)

  <g aria-hidden="true">
    <rect class="future" x={@now} width={@span.width() - @now} height={layout.height}/>
    for day in @span.mondays() {
      x = @span.x(day)
      <line class="week" x1={x} y1={prison_y} x2={x} y2={home_y}/>
      <text class="tick" x={x} y={layout.height - 14}>{tick_label(day)}</text>
    }
    for y in [prison_y, home_y] {
      <line class="lane" x1="0" y1={y} x2={@span.width()} y2={y}/>
    }
    <line class="today" x1={@now} y1="28" x2={@now} y2={layout.height - 34}/>
    <text class="flag" x={@now} y="20">"Today"</text>
  </g>
}

// The first week of each quarter gives the year too, so that it's never far out of sight.
fn tick_label(day: Int) -> Text {
  date = to_date(day)
  locale.date(date, if date.month % 3 == 1 and date.day <= 7 { :medium } else { :month_and_day })
}

view Flight(trip: Trip) {
  live line = @span.line_of(trip)
  live reached = @line.at(share_traveled(trip, clock.today))

  <g
    class="flight {trip.letter.direction.name}"
    class.guessed={trip.status is not :arrived(_)}
    role="img"
    aria-label="{words.title(trip.letter)}. {words.progress(trip)}."
  >
    <line class="path" x1={@line.from.x} y1={@line.from.y} x2={@reached.x} y2={@reached.y}/>
    match trip.status {
      :arrived(_) | :had_by(_) => <circle class="landed" cx={@reached.x} cy={@reached.y} r="4.5"/>
      :awaiting_word => <circle class="unheard" cx={@reached.x} cy={@reached.y} r="4.5"/>
      :in_the_mail => {
        <line class="ahead" x1={@reached.x} y1={@reached.y} x2={@line.to.x} y2={@line.to.y}/>
        <circle class="moving" cx={@reached.x} cy={@reached.y} r="5"/>
      }
      :missing(_) => <Seal at={@reached} class="lost">"?"</Seal>
      :given_up => <Seal at={@reached} class="gone">"×"</Seal>
    }
    <Envelope at={@line.from}/>
  </g>
}

view Envelope(at: Point) {
  <g class="envelope" transform="translate({at.x} {at.y})">
    <rect x="-10" y="-7" width="20" height="14" rx="2"/>
    <path d="M-8 -4.5 L0 1.5 L8 -4.5"/>
  </g>
}

view Seal(at: Point, children: view(), ...g) {
  <g transform="translate({at.x} {at.y})" ...>
    <circle r="11"/>
    <text y="4.5">children()</text>
  </g>
}
