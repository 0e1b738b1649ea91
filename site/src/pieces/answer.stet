// The answer that a record has for a question, if one was written down.
import ../letter { QuestionId }
import ../talk { Talk }

pub view Answer(talk: Talk, question: QuestionId) {
  if talk.tick_for(question) is some(tick) and not tick.answer.is_empty() {
    <p class="answer">{tick.answer}</p>
  }
}
