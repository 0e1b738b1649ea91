// Reading a backup, which may have been edited by hand.
part of log

// Whether there's room to go on counting letters and questions. Only editing a file can use it up.
spec fn has_room(log: Log) -> Bool {
  spec room = Int.max_value() / 2
  log.next_id <= room and every letter in log.letters {
    every question in letter.questions { question.number <= room }
  }
}

pub fn Log.from_backup(text: Str) -> Log? {
  claim match json.try_decode<Log>(text) {
    some(log) if has_room(log) => result == log
    else => result is none
  }

  log = try json.try_decode<Log>(text)
  highest = Int.max_value() / 2
  if log.next_id > highest { return none }
  if log.letters.any(letter => letter.questions.any(it => it.number > highest)) { return none }
  log
}
