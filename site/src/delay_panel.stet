// What has been learned of the delay each way, with a dot for each letter that it was learned from.
import ./delay { Delay, dates_needed }
import ./letter { Direction }
import ./state
import ./words

// Both directions share a scale, of whole weeks, so that they can be compared by eye.
live weeks =
  max(longest(state.report.delays.outward), longest(state.report.delays.homeward)) / 7 + 1

fn longest(delay: Delay) -> Int {
  max(delay.slow, delay.timings.map(it => it.days).max() else 0)
}

fn percent(days: Int) -> Text { "{(F64(days) * 100.0 / F64(@weeks * 7)).to_fixed(1)}%" }

pub view DelayPanel() {
  <div class="delays">
    for direction in Direction.all {
      delay = state.report.delays.of(direction)
      <section class="delay {direction.name}">
        <div>
          <h2>{words.route(direction)}</h2>
          <p class="figure">
            <strong>{words.days(delay.usual)}</strong>
            " as a rule, {delay.slow} if it’s slow"
          </p>
          <p class="basis">{explain(delay, direction)}</p>
        </div>
        <DotPlot delay={delay}/>
      </section>
    }
  </div>
}

fn explain(delay: Delay, direction: Direction) -> Text {
  letters = delay.timings.size.with_noun("letter", "letters")
  match delay.basis {
    :learned => "Learned from {letters}."
    :rough => "A cautious estimate from {letters}, until {dates_needed} have arrival dates."
    :guess if direction == :outward =>
      "A first guess. Ask {state.log.name} to note the day each letter comes."
    :guess => "A first guess, until a letter comes."
  }
}

view DotPlot(delay: Delay) {
  <svg height="72" aria-hidden="true">
    <rect class="range" width={percent(delay.slow)} y="47" height="5" rx="2.5"/>
    <line class="axis" x2="100%" y1="52" y2="52"/>
    for i, timing in delay.timings key i {
      below = delay.timings[..i].count(other => other.days == timing.days)
      <circle
        class.limit={not timing.is_exact}
        cx={percent(timing.days)}
        cy={38 - min(below, 4) * 8}
        r="4.5"
      />
    }
    for days in [0, @weeks * 7] { <text x={percent(days)} y="68">"{days}"</text> }
    <text x="50%" y="68">"days in the mail"</text>
  </svg>
}
