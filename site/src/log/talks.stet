// Adding, correcting and deleting the records of visits and calls.
part of log

// Adds the record under a new id, which it returns.
pub fn Log.add_talk(edit self, talk: Talk) -> Int {
  claim @talks == old @talks + [Talk { ..talk, id: result }]
  claim identical(@letters, old @letters) and has_same_plans(old self, self)

  id = @next_id
  @next_id += 1
  @talks.push(Talk { ..talk, id })
  id
}

// Replaces the record that has the same id.
pub fn Log.revise_talk(edit self, talk: Talk) {
  claim identical(self, Log { ..old self, talks: @talks }) and @talks.size == old @talks.size
  claim every i, known in old @talks {
    identical(@talks[i], if known.id == talk.id { talk } else { known })
  }

  position = @talks.find_where(known => known.id == talk.id) else fail NoSuchTalk {}
  @talks[position] = talk
}

pub fn Log.remove_talk(edit self, id: Int) {
  // Deleting a record never takes away what another record or a letter shows.
  claim identical(self, Log { ..old self, talks: @talks })
  claim every talk in old @talks { talk.id == id or @talks.has(talk) }
  claim every talk in @talks { talk.id != id and (old @talks).has(talk) }

  _ = @talks.remove(@talks.find_where(talk => talk.id == id) else return)
}
