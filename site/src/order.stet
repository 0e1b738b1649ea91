// Contradictions between the dates of two letters, which the letter form refuses.
import ./letter { Letter }
import ./refusal { Refusal }

// Refuses a mention of a letter that its writer couldn't yet have seen, since some date is wrong.
pub fn check_order(letters: [Letter], changed: [Int]) {
  for letter in letters {
    if not changed.has(letter.id) { continue }
    for other in letters {
      if mentions_too_soon(letter, other) { fail Refusal.read_too_soon(letter, other) }
      if mentions_too_soon(other, letter) { fail Refusal.read_too_soon(other, letter) }
    }
  }
}

fn mentions_too_soon(reply: Letter, mentioned: Letter) -> Bool {
  if not reply.mentions.has(mentioned.id) { return false }
  if reply.acknowledges(mentioned) and mentioned.arrival is :dated(day) {
    return reply.written < day
  }

  reply.written < mentioned.written
}
