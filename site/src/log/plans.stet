// The planned visits, and the occasions that need a card.
part of log

// Sets the next visit in place of any that was planned. Past ones are kept, for the drawing.
pub fn Log.plan_visit(edit self, day: Day?, today: Day) {
  claim identical(self, Log { ..old self, visits: @visits })
  claim every visit: Day {
    @visits.has(visit) == (day == visit or (visit < today and (old @visits).has(visit)))
  }

  @visits.retain(visit => visit < today)
  @visits.push(day else return)
}

pub fn Log.add_occasion(edit self, name: Str, month: Month, day: DayOfMonth) {
  claim identical(@letters, old @letters)
  claim @occasions == old @occasions + [Occasion { id: old @next_id, name, month, day }]

  @occasions.push(Occasion { id: @next_id, name, month, day })
  @next_id += 1
}

pub fn Log.remove_occasion(edit self, id: Int) {
  claim identical(self, Log { ..old self, occasions: @occasions })
  claim @occasions == (old @occasions).filter(occasion => occasion.id != id)

  @occasions.retain(occasion => occasion.id != id)
}
