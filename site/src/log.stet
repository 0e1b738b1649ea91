// Everything that's saved, and the changes that can be made to it.
import json { Json }
import ./calendar { Day }
import ./cards { DayOfMonth, Month, Occasion }
import ./delay { learn, returns_are_ignored }
import ./evidence { spares_others }
import ./join { Join, Joining, carrying_loses_nothing }
import ./letter { Letter, Question, QuestionId, Return, is_read }
import ./receipt { has_acknowledgment, is_acknowledged }
import ./report { Report }
import ./talk { Talk, as_heard, drops_letter, keeps_up_with }
import ./thread { spares_early_replies }

pub type Log {
  pub name: Text,
  pub readonly letters: List<Letter>,
  pub readonly visits: List<Day> = [],
  pub readonly occasions: List<Occasion> = [],
  pub readonly talks: List<Talk> = [],
  next_id: Int,
}
  // Mentions refer to letters by id. Ids only go up, so none is shared or used a second time.
  claim every letter in @letters { letter.id < @next_id }
  claim every i in 1..@letters.size { @letters[i - 1].id < @letters[i].id }
  // Cards refer to occasions by id, and the same goes for those.
  claim every occasion in @occasions { occasion.id < @next_id }
  claim every i in 1..@occasions.size { @occasions[i - 1].id < @occasions[i].id }
  // So it does for the records of visits and calls.
  claim every talk in @talks { talk.id < @next_id }
  claim every i in 1..@talks.size { @talks[i - 1].id < @talks[i].id }
  // Answers refer to questions by number.
  claim every letter in @letters { letter.is_well_numbered() }

pub Log is Json

// Another tab may have deleted the letter or the record that a change is about.
pub data NoSuchLetter {}
pub data NoSuchTalk {}

pub fn Log.new(name: Str) -> Log { Log { name, letters: [], next_id: 1 } }

// Whether there's room to go on counting letters and questions. Only editing a file can use it up.
spec fn has_room(log: Log) -> Bool {
  spec room = Int.max_value() / 2
  log.next_id <= room and every letter in log.letters {
    every question in letter.questions { question.number <= room }
  }
}

pub fn Log.from_backup(text: Str) -> Log? {
  claim match json.try_decode<Log>(text) {
    some(log) if has_room(log) => result == log
    else => result is none
  }

  log = try json.try_decode<Log>(text)
  highest = Int.max_value() / 2
  if log.next_id > highest { return none }
  if log.letters.any(letter => letter.questions.any(it => it.number > highest)) { return none }
  log
}

pub fn Log.letter(self, id: Int) -> read Letter? {
  claim every letter in @letters {
    if letter.id == id { result is some(found) and identical(found, letter) }
  }

  @letters.first_where(letter => letter.id == id)
}

pub fn Log.still_asks(self, question: QuestionId) -> Bool {
  @letter(question.letter) is some(asker) and asker.asks(question.number)
}

pub fn Log.report(self, today: Day) -> Report {
  // A letter that any record says had come is never listed as missing.
  claim every trip in result.missing {
    every talk in @talks { not talk.says_had_come(trip.letter.id) }
  }

  claim every thread in result.threads { spares_early_replies(@talks, thread) }

  // So that Report's own claims are about this log, it's of each letter as the records leave it.
  claim result.trips.size == @letters.size and every letter in @letters {
    any trip in result.trips { trip.letter == as_heard(@talks, letter) }
  }

  // Entering or clearing a return changes neither delay.
  claim result.delays == learn(@letters.map(letter => as_heard(@talks, letter).without_return()))

  heard = @letters.map(letter => as_heard(@talks, letter))
  proof returns_are_ignored(heard)
  prove identical(
    heard.map(letter => letter.without_return()),
    @letters.map(letter => as_heard(@talks, letter).without_return()),
  )

  // This step only makes the proof quicker.
  prove every letter in heard {
    every talk in @talks {
      if talk.says_had_come(letter.id) { letter.arrival is :dated(_) | :confirmed(_) }
    }
  }

  Report(heard, @talks, today)
}

fn Log.position_of(self, id: Int) -> Size {
  claim succeeds == any letter in @letters { letter.id == id }
  claim if succeeds {
    result < @letters.size and every i, letter in @letters { (letter.id == id) == (i == result) }
  }

  @letters.find_where(letter => letter.id == id) else fail NoSuchLetter {}
}

// Whether two logs differ in nothing but their letters and records.
spec fn has_same_plans(before: Log, after: Log) -> Bool {
  after.name == before.name
    and after.visits == before.visits
    and after.occasions == before.occasions
}

// Adds the letter under a new id, which it returns.
pub fn Log.add(edit self, letter: Letter) -> Int {
  require letter.is_well_numbered()
  claim @letters == old @letters + [Letter { ..letter, id: result }]
  claim has_same_plans(old self, self) and identical(@talks, old @talks)

  id = @next_id
  @next_id += 1
  @letters.push(Letter { ..letter, id })
  id
}

// Returns the id of their letter of that day, and adds it as awaited if the log doesn't have it.
// The letter with the id `apart_from` doesn't count.
pub fn Log.find_or_await(edit self, written: Day, apart_from: Int? = none) -> Int {
  known = @letters.first_where(
    it => it.direction == :homeward and it.written == written and it.id != apart_from
  )?.id
  known else @add(Letter { id: 0, direction: :homeward, written })
}

// Whether `after` is `before`, less just its answers to questions that `revised` no longer asks. It
// was still written with that letter in hand, so a mention stands in for them.
pub spec fn follows_revision(before: Letter, after: Letter, revised: Letter) -> Bool {
  spec standing = before.answers.filter(answer => {
    answer.letter != revised.id or any asked in revised.questions { asked.number == answer.number }
  })

  spec needs_mention = standing.size < before.answers.size and not before.mentions.has(revised.id)
  identical(after, Letter { ..before, mentions: after.mentions, answers: after.answers })
    and after.answers == standing
    and after.mentions
      == if needs_mention { before.mentions + [revised.id] } else { before.mentions }
}

// Replaces the letter that has the same id. Answers to questions that it no longer asks are
// dropped, from letters and from records.
pub fn Log.revise(edit self, letter: Letter) {
  require letter.is_well_numbered()
  claim succeeds == any known in old @letters { known.id == letter.id }
  claim if fails { identical(self, old self) }
  claim @letters.size == old @letters.size and has_same_plans(old self, self)
  claim if succeeds {
    every i in 0..@letters.size {
      if (old @letters)[i].id == letter.id {
        identical(@letters[i], letter)
      } else {
        follows_revision((old @letters)[i], @letters[i], letter)
      }
    }
  }

  claim spares_others(old @letters, @letters, letter.id)
  claim if succeeds {
    @talks.size == old @talks.size
      and every i, talk in old @talks { keeps_up_with(talk, @talks[i], letter) }
  }

  position = @position_of(letter.id)
  for edit other in @letters { drop_stale_answers(edit other, letter) }
  @letters[position] = letter
  for edit talk in @talks { talk.keep_up_with(letter) }
}

fn drop_stale_answers(edit reply: Letter, revised: Letter) {
  claim follows_revision(old reply, reply, revised)

  count = reply.answers.size
  reply.answers.retain(answer => answer.letter != revised.id or revised.asks(answer.number))
  if reply.answers.size < count and not reply.mentions.has(revised.id) {
    reply.mentions.push(revised.id)
  }
}

// Whether `after` is `before`, less just what it said of the letter with this id.
spec fn forgets(before: Letter, after: Letter, id: Int) -> Bool {
  identical(after, Letter { ..before, mentions: after.mentions, answers: after.answers })
    and after.mentions == before.mentions.filter(mentioned => mentioned != id)
    and after.answers == before.answers.filter(answer => answer.letter != id)
}

pub fn Log.remove(edit self, id: Int) {
  claim succeeds == any known in old @letters { known.id == id }
  claim if fails { identical(self, old self) } else { @letters.size == old @letters.size - 1 }
  claim has_same_plans(old self, self)
  claim every letter in @letters { letter.id != id }
  claim if succeeds {
    every letter in old @letters {
      letter.id == id or any later in @letters { forgets(letter, later, id) }
    }
  }

  claim spares_others(old @letters, @letters, id)
  claim if succeeds {
    @talks.size == old @talks.size
      and every i, talk in old @talks { drops_letter(talk, @talks[i], id) }
  }

  position = @position_of(id)
  for edit talk in @talks { talk.drop_letter(id) }
  for edit other in @letters { forget(edit other, id) }
  _ = @letters.remove(position)
  proof forgetting_spares_others(old @letters, @letters, id)
}

proof fn forgetting_spares_others(before: [Letter], after: [Letter], id: Int) {
  require every letter in before {
    letter.id == id or any later in after { forgets(letter, later, id) }
  }

  claim spares_others(before, after, id)
}

fn forget(edit reply: Letter, id: Int) {
  claim forgets(old reply, reply, id)

  reply.mentions.retain(mentioned => mentioned != id)
  reply.answers.retain(answer => answer.letter != id)
}

// It has the arrival of whichever has come, or else it's awaited. That one's words come first, or
// else the edited one's.
pub spec fn is_joining_of(edited: Letter, twin: Letter, joined: Letter) -> Bool {
  spec (first, second) = if is_read(twin) and not is_read(edited) {
    (twin, edited)
  } else {
    (edited, twin)
  }

  joined.id == first.id
    and joined.written == first.written
    and joined.arrival == (if is_read(first) { first.arrival } else { :unknown })
    and joined.about == (if first.about == "" { second.about } else { first.about })
    and joined.questions.size == edited.questions.size + twin.questions.size
}

// Makes one letter of two, and returns its id.
pub fn Log.join(edit self, edited: Int, twin: Int) -> Int {
  require edited != twin
  proved require every letter in @letters {
    if letter.id == edited or letter.id == twin { letter.direction == :homeward }
  }

  claim if succeeds {
    @letters.size == old @letters.size - 1 and has_same_plans(old self, self)
  }

  claim if succeeds {
    Joining { before: old @letters, after: @letters, edited, twin, joined: result }.loses_nothing()
  }

  // The joined letter is as the rule says, and the rest change only in what they refer to.
  claim if succeeds {
    (old self).letter(edited) is some(one)
      and (old self).letter(twin) is some(other)
      and any joined in @letters { joined.id == result and is_joining_of(one, other, joined) }
  }

  claim if succeeds {
    every letter in old @letters {
      letter.id == edited or letter.id == twin or any later in @letters {
        identical(later, Letter { ..letter, mentions: later.mentions, answers: later.answers })
      }
    }
  }

  // It keeps what the records said of either.
  claim if succeeds {
    (old self).letter(edited) is some(one)
      and (old self).letter(twin) is some(other)
      and @talks.size == old @talks.size
      and every i, talk in old @talks { Join(one, other).redirects_talk(talk, @talks[i]) }
  }

  (first, second) = (@position_of(edited), @position_of(twin))
  join = Join(@letters[first], @letters[second])
  (kept_at, gone_at) = if join.kept.id == edited { (first, second) } else { (second, first) }
  for edit talk in @talks { join.redirect_talk(edit talk) }
  spec before = @letters
  @letters[kept_at] = join.joined_letter()
  spec joined = @letters
  for at, edit letter in @letters {
    invariant @letters.size == joined.size
    invariant every i in 0..at { join.redirects(joined[i], @letters[i]) }
    invariant every i in at..joined.size { identical(joined[i], @letters[i]) }

    join.redirect(edit letter)
  }

  // This step only makes the proof quicker.
  prove join.carries(join.kept, @letters[kept_at])
  prove every i, letter in before {
    join.carries(letter, @letters[if i == gone_at { kept_at } else { i }])
  }

  _ = @letters.remove(gone_at)
  prove every i, letter in before {
    spec at = if i == gone_at { kept_at } else { i }
    join.carries(letter, @letters[if at > gone_at { at - 1 } else { at }])
  }

  proof carrying_loses_nothing(
    Joining { before, after: @letters, edited, twin, joined: join.kept.id },
    join,
  )
  join.kept.id
}

// Whether nothing has changed but the arrival of the letter with this id.
spec fn changes_only_arrival(before: Log, after: Log, id: Int) -> Bool {
  has_same_plans(before, after)
    and identical(after.talks, before.talks)
    and after.letters.size == before.letters.size
    and every i in 0..before.letters.size {
      spec (earlier, later) = (before.letters[i], after.letters[i])
      identical(later, Letter { ..earlier, arrival: later.arrival })
        and (earlier.id == id or later.arrival == earlier.arrival)
    }
}

// The same, except that its return may have been given up on, or be looked for again.
spec fn changes_only_search(before: Log, after: Log, id: Int, is_given_up: Bool) -> Bool {
  has_same_plans(before, after)
    and identical(after.talks, before.talks)
    and after.letters.size == before.letters.size
    and every i, earlier in before.letters {
      spec later = after.letters[i]
      identical(later, Letter { ..earlier, arrival: later.arrival, came_back: later.came_back })
        and (earlier.id == id or identical(later, earlier))
        and (earlier.id != id
          or later.came_back == earlier.came_back.map(back => Return { ..back, is_given_up }))
    }
}

// Notes that a letter had arrived by `today`. A known arrival date says more, and so is kept.
pub fn Log.confirm(edit self, id: Int, today: Day) {
  claim changes_only_arrival(old self, self, id)
  claim spares_others(old @letters, @letters, id)
  claim every i, letter in old @letters {
    if letter.id == id {
      succeeds and match letter.arrival {
        :dated(_) | :confirmed(_) => @letters[i].arrival == letter.arrival
        :unknown | :given_up =>
          @letters[i].arrival is :confirmed(day) and day == max(today, letter.written)
      }
    }
  }

  edit letter = @letters[@position_of(id)]
  if letter.arrival is :unknown | :given_up {
    letter.arrival = :confirmed(max(today, letter.written))
  }
}

// Takes back `confirm`.
pub fn Log.unconfirm(edit self, id: Int) {
  claim changes_only_arrival(old self, self, id)
  claim every i, letter in old @letters {
    if letter.id == id {
      @letters[i].arrival == if letter.arrival is :confirmed(_) { :unknown } else { letter.arrival }
    }
  }

  edit letter = @letters[@position_of(id)]
  if letter.arrival is :confirmed(_) { letter.arrival = :unknown }
}

pub fn Log.date_arrival(edit self, id: Int, day: Day) {
  claim changes_only_arrival(old self, self, id)
  claim every letter in @letters {
    if letter.id == id { letter.arrival == :dated(day) }
  }

  @letters[@position_of(id)].arrival = :dated(day)
}

// If a letter is only listed because it came back, just its return is given up on. Otherwise
// clearing the return would leave it given up as lost, when it was never in doubt.
pub fn Log.give_up(edit self, id: Int, today: Day) {
  claim changes_only_search(old self, self, id, true)
  claim every i, letter in old @letters {
    if letter.id == id {
      spec is_lost = letter.arrival is :unknown
        and (letter.came_back is none or (old self).is_missing_anyway(id, today))
      @letters[i].arrival == if is_lost { :given_up } else { letter.arrival }
    }
  }

  position = @position_of(id)
  is_in_doubt = @letters[position].came_back is none or @is_missing_anyway(id, today)
  edit letter = @letters[position]
  if edit letter.came_back is some(back) { back.is_given_up = true }
  if is_in_doubt and letter.arrival is :unknown { letter.arrival = :given_up }
}

// Whether this letter would be on the missing list if it hadn't come back.
fn Log.is_missing_anyway(self, id: Int, today: Day) -> Bool {
  heard = @letters.map(letter => as_heard(@talks, letter).without_return())
  Report(heard, @talks, today).missing.any(trip => trip.letter.id == id)
}

// Takes back `give_up`. If the letter is acknowledged, that's only for its return, since without
// one it couldn't be looked for.
pub fn Log.look_again(edit self, id: Int) {
  claim changes_only_search(old self, self, id, false)
  claim every i, letter in old @letters {
    if letter.id == id {
      spec is_sought = letter.arrival is :given_up
        and not is_acknowledged(old @letters, as_heard(old @talks, letter))
      @letters[i].arrival == if is_sought { :unknown } else { letter.arrival }
    }
  }

  position = @position_of(id)
  was_acknowledged = has_acknowledgment(@letters, as_heard(@talks, @letters[position]))
  edit letter = @letters[position]
  if edit letter.came_back is some(back) { back.is_given_up = false }
  if not was_acknowledged and letter.arrival is :given_up { letter.arrival = :unknown }
}

pub fn Log.set_settled(edit self, id: QuestionId, is_settled: Bool) {
  // Only that question's mark changes, so no other is taken off the visit's list.
  claim @letters.size == old @letters.size and has_same_plans(old self, self)
  claim every i, letter in old @letters {
    identical(@letters[i], Letter { ..letter, questions: @letters[i].questions })
      and @letters[i].questions.size == letter.questions.size
      and every j, question in letter.questions {
        spec is_meant = letter.id == id.letter and question.number == id.number
        @letters[i].questions[j]
          == if is_meant { Question { ..question, is_settled } } else { question }
      }
  }

  // Reopening it takes it out of each record, and nothing else with it.
  claim if succeeds {
    @talks.size == old @talks.size and every i, talk in old @talks {
      identical(@talks[i], Talk { ..talk, ticks: @talks[i].ticks })
        and @talks[i].ticks == talk.ticks.filter(tick => is_settled or tick.question != id)
    }
  }

  edit letter = @letters[@position_of(id.letter)]
  letter.questions = letter.questions.map(question => {
    if question.number == id.number { Question { ..question, is_settled } } else { question }
  })

  for edit talk in @talks { talk.ticks.retain(tick => is_settled or tick.question != id) }
}

pub fn Log.talk(self, id: Int) -> read Talk? { @talks.first_where(talk => talk.id == id) }

pub fn Log.talks_settling(self, id: QuestionId) -> List<Talk> {
  @talks.filter(talk => talk.settles(id.letter, id.number))
}

// Adds the record under a new id, which it returns.
pub fn Log.add_talk(edit self, talk: Talk) -> Int {
  claim @talks == old @talks + [Talk { ..talk, id: result }]
  claim identical(@letters, old @letters) and has_same_plans(old self, self)

  id = @next_id
  @next_id += 1
  @talks.push(Talk { ..talk, id })
  id
}

// Replaces the record that has the same id.
pub fn Log.revise_talk(edit self, talk: Talk) {
  claim identical(self, Log { ..old self, talks: @talks }) and @talks.size == old @talks.size
  claim every i, known in old @talks {
    identical(@talks[i], if known.id == talk.id { talk } else { known })
  }

  position = @talks.find_where(known => known.id == talk.id) else fail NoSuchTalk {}
  @talks[position] = talk
}

pub fn Log.remove_talk(edit self, id: Int) {
  // Deleting a record never takes away what another record or a letter shows.
  claim identical(self, Log { ..old self, talks: @talks })
  claim every talk in old @talks { talk.id == id or @talks.has(talk) }
  claim every talk in @talks { talk.id != id and (old @talks).has(talk) }

  _ = @talks.remove(@talks.find_where(talk => talk.id == id) else return)
}

// Sets the next visit in place of any that was planned. Past ones are kept, for the drawing.
pub fn Log.plan_visit(edit self, day: Day?, today: Day) {
  claim identical(self, Log { ..old self, visits: @visits })
  claim every visit: Day {
    @visits.has(visit) == (day == visit or (visit < today and (old @visits).has(visit)))
  }

  @visits.retain(visit => visit < today)
  @visits.push(day else return)
}

pub fn Log.add_occasion(edit self, name: Str, month: Month, day: DayOfMonth) {
  claim identical(@letters, old @letters)
  claim @occasions == old @occasions + [Occasion { id: old @next_id, name, month, day }]

  @occasions.push(Occasion { id: @next_id, name, month, day })
  @next_id += 1
}

pub fn Log.remove_occasion(edit self, id: Int) {
  claim identical(self, Log { ..old self, occasions: @occasions })
  claim @occasions == (old @occasions).filter(occasion => occasion.id != id)

  @occasions.retain(occasion => occasion.id != id)
}

// Puts another log in this one's place, as Undo does. Ids go on from where they had got to, since a
// form that's open in another tab may still hold one that was given out.
pub fn Log.replace_with(edit self, other: Log) {
  claim identical(self, Log { ..other, next_id: @next_id }) and @next_id >= old @next_id

  self = Log { ..other, next_id: max(@next_id, other.next_id) }
}
