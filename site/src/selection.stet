// The letter that's been picked out, in the drawing and below it.
import ./state

var chosen_id: Int? = none

// This is none once the letter has been deleted.
pub live trip = if @chosen_id is some(id) { copy state.report.trip(id) } else { none }

pub fn is_chosen(id: Int) -> Bool { @chosen_id == id }

pub fn toggle(id: Int) {
  @chosen_id = if is_chosen(id) { none } else { id }
}

pub fn clear() { @chosen_id = none }

// Picks a letter from elsewhere on the page, and takes the reader to it.
pub fn show(id: Int) {
  @chosen_id = id
  Window.focus("details")
  Window.scroll_into_view("letter-{id}")
  Window.scroll_into_view("details")
}

// Picks the letter that was written before or after this one, if there is one.
pub fn step(id: Int, offset: Int) {
  position = state.report.trips.find_where(trip => trip.letter.id == id) else return
  next = state.report.trips.get(position + offset)?.letter.id else return
  @chosen_id = next
  Window.focus("letter-{next}")
}

// The chosen letter, and those that crossed it, mention it or are mentioned in it.
pub live related_ids: List<Int> = {
  var ids = List<Int>()
  if @trip is some(chosen) {
    id = chosen.letter.id
    ids = [id] + chosen.letter.mentions
    ids += state.log.letters.filter(letter => letter.mentions.has(id)).map(letter => letter.id)
    ids += state.report.crossings_of(id).map(crossing => crossing.other_than(id).id)
  }

  ids
}
