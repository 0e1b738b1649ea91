// The letter or the record that's been picked out, in the drawing and below it.
import ./state

type Choice = nothing | letter(Int) | talk(Int)

var choice = Choice.nothing

// These are none once what was chosen has been deleted.
pub live trip = if @choice is :letter(id) { copy state.report.trip(id) } else { none }
pub live talk = if @choice is :talk(id) { copy state.log.talk(id) } else { none }
pub live has_choice = @trip is not none or @talk is not none

pub fn is_chosen(id: Int) -> Bool { @choice == :letter(id) }

pub fn toggle(id: Int) {
  @choice = if is_chosen(id) { :nothing } else { :letter(id) }
}

pub fn toggle_talk(id: Int) {
  @choice = if @choice == :talk(id) { :nothing } else { :talk(id) }
}

pub fn clear() { @choice = :nothing }

// Picks a letter from elsewhere on the page, and takes the reader to it.
pub fn show(id: Int) {
  @choice = :letter(id)
  Window.focus("details")
  Window.scroll_into_view("letter-{id}")
  Window.scroll_into_view("details")
}

pub fn show_talk(id: Int) {
  @choice = :talk(id)
  Window.focus("details")
  Window.scroll_into_view("talk-{id}")
  Window.scroll_into_view("details")
}

// Picks the letter that was written before or after this one, if there is one.
pub fn step(id: Int, offset: Int) {
  position = state.report.trips.find_where(trip => trip.letter.id == id) else return
  next = state.report.trips.get(position + offset)?.letter.id else return
  @choice = :letter(next)
  Window.focus("letter-{next}")
}

pub fn step_talk(id: Int, offset: Int) {
  position = state.talks.find_where(talk => talk.id == id) else return
  next = state.talks.get(position + offset)?.id else return
  @choice = :talk(next)
  Window.focus("talk-{next}")
}

// The chosen letter, and those that crossed it, mention it or are mentioned in it. For a record,
// it's the letters that it speaks of.
pub live related_ids: List<Int> = {
  var ids = List<Int>()
  if @trip is some(chosen) {
    id = chosen.letter.id
    ids = [id] + chosen.letter.mentions
    ids += state.log.letters.filter(letter => letter.mentions.has(id)).map(letter => letter.id)
    ids += state.report.crossings_of(id).map(crossing => crossing.other_than(id).id)
  } else if @talk is some(chosen) {
    ids = state.log.letters.map(letter => letter.id).filter(id => chosen.refers_to(id))
  }

  ids
}
