// Every record of a visit or a call, newest first.
import fields
import icons { Icon }
import extra/data_table
import ./selection
import ./state
import ./talk { Talk }
import ./words

data Row { id: Int, title: Text, said: Text, note: Text }

Row is fields.Fields

fn row_for(talk: Talk) -> Row {
  not_come = talk.marks.count(mark => mark.word == :had_not_come)
  counts = [
    (talk.marks.size - not_come, "letter", "had come"),
    (not_come, "letter", "hadn’t come"),
    (talk.ticks.size, "question", "settled"),
    (talk.told_of.size, "letter", "written by {state.log.name}"),
  ]

  var said = List<Text>()
  for (count, noun, rest) in counts {
    if count > 0 { said.push("{count.with_noun(noun, "{noun}s")} {rest}") }
  }

  Row { id: talk.id, title: words.talk_title(talk), said: said.join(", "), note: talk.note }
}

pub view TalkTable() {
  live rows = state.talks.map(talk => row_for(talk)).reversed()
  live columns = [
    data_table.column("title", "Record", sortable: false),
    data_table.column("said", "What was said", sortable: false),
    data_table.column("note", "Note", sortable: false),
  ]
  live table = data_table.table(@rows, row => "{row.id}", @columns)

  <section id="talks" class="sheet panel">
    <h2><Icon name={icons.users}/>"Visits and calls"</h2>
    <data_table.Table table={@table} label="Visits and calls">
      view cell(row, field) {
        match field {
          "title" => <button class="link" on.click={selection.show_talk(row.id)}>
            {row.title}
          </button>
          else => "{@table.cell_text(row, field)}"
        }
      }
    </data_table.Table>
    <data_table.Footer table={@table}/>
  </section>
}
