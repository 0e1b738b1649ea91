// What the family says of a letter's trip: that it got there, or that they've stopped looking.
part of log

// Whether nothing has changed but the arrival of the letter with this id.
spec fn changes_only_arrival(before: Log, after: Log, id: Int) -> Bool {
  has_same_plans(before, after)
    and identical(after.talks, before.talks)
    and after.letters.size == before.letters.size
    and every i in 0..before.letters.size {
      spec (earlier, later) = (before.letters[i], after.letters[i])
      identical(later, Letter { ..earlier, arrival: later.arrival })
        and (earlier.id == id or later.arrival == earlier.arrival)
    }
}

// The same, except that its return may have been given up on, or be looked for again.
spec fn changes_only_search(before: Log, after: Log, id: Int, is_given_up: Bool) -> Bool {
  has_same_plans(before, after)
    and identical(after.talks, before.talks)
    and after.letters.size == before.letters.size
    and every i, earlier in before.letters {
      spec later = after.letters[i]
      identical(later, Letter { ..earlier, arrival: later.arrival, came_back: later.came_back })
        and (earlier.id == id or identical(later, earlier))
        and (earlier.id != id
          or later.came_back == earlier.came_back.map(back => Return { ..back, is_given_up }))
    }
}

// Notes that a letter had arrived by `today`. A known arrival date says more, and so is kept.
pub fn Log.confirm(edit self, id: Int, today: Day) {
  claim changes_only_arrival(old self, self, id)
  claim spares_others(old @letters, @letters, id)
  claim every i, letter in old @letters {
    if letter.id == id {
      succeeds and match letter.arrival {
        :dated(_) | :confirmed(_) => @letters[i].arrival == letter.arrival
        :unknown | :given_up =>
          @letters[i].arrival is :confirmed(day) and day == max(today, letter.written)
      }
    }
  }

  edit letter = @letters[@position_of(id)]
  if letter.arrival is :unknown | :given_up {
    letter.arrival = :confirmed(max(today, letter.written))
  }
}

// Takes back `confirm`.
pub fn Log.unconfirm(edit self, id: Int) {
  claim changes_only_arrival(old self, self, id)
  claim every i, letter in old @letters {
    if letter.id == id {
      @letters[i].arrival == if letter.arrival is :confirmed(_) { :unknown } else { letter.arrival }
    }
  }

  edit letter = @letters[@position_of(id)]
  if letter.arrival is :confirmed(_) { letter.arrival = :unknown }
}

pub fn Log.date_arrival(edit self, id: Int, day: Day) {
  claim changes_only_arrival(old self, self, id)
  claim every letter in @letters {
    if letter.id == id { letter.arrival == :dated(day) }
  }

  @letters[@position_of(id)].arrival = :dated(day)
}

// If a letter is only listed because it came back, just its return is given up on. Otherwise
// clearing the return would leave it given up as lost, when it was never in doubt.
pub fn Log.give_up(edit self, id: Int, today: Day) {
  claim changes_only_search(old self, self, id, true)
  claim every i, letter in old @letters {
    if letter.id == id {
      spec is_lost = letter.arrival is :unknown
        and (letter.came_back is none or (old self).is_missing_anyway(id, today))
      @letters[i].arrival == if is_lost { :given_up } else { letter.arrival }
    }
  }

  position = @position_of(id)
  is_in_doubt = @letters[position].came_back is none or @is_missing_anyway(id, today)
  edit letter = @letters[position]
  if edit letter.came_back is some(back) { back.is_given_up = true }
  if is_in_doubt and letter.arrival is :unknown { letter.arrival = :given_up }
}

// Takes back `give_up`. If the letter is acknowledged, that's only for its return, since without
// one it couldn't be looked for.
pub fn Log.look_again(edit self, id: Int) {
  claim changes_only_search(old self, self, id, false)
  claim every i, letter in old @letters {
    if letter.id == id {
      spec is_sought = letter.arrival is :given_up
        and not is_acknowledged(old @letters, as_heard(old @talks, letter))
      @letters[i].arrival == if is_sought { :unknown } else { letter.arrival }
    }
  }

  position = @position_of(id)
  was_acknowledged = has_acknowledgment(@letters, as_heard(@talks, @letters[position]))
  edit letter = @letters[position]
  if edit letter.came_back is some(back) { back.is_given_up = false }
  if not was_acknowledged and letter.arrival is :given_up { letter.arrival = :unknown }
}
