// Every letter, in a table to search and sort.
import fields
import icons { Icon }
import time { Date }
import extra/data_table
import ./calendar { to_date }
import ./selection
import ./state
import ./trip { Trip }
import ./words

data Row {
  id: Int,
  is_ours: Bool,
  written: Date,
  from: Text,
  about: Text,
  questions: Text,
  progress: Text,
}

Row is fields.Fields

fn row_for(trip: Trip) -> Row {
  letter = trip.letter
  Row {
    id: letter.id,
    is_ours: letter.direction == :outward,
    written: to_date(letter.written),
    from: if letter.direction == :outward { "Home" } else { state.log.name },
    about: letter.about,
    questions: letter.questions.map(question => question.text).join(" "),
    progress: words.progress(trip),
  }
}

pub view LetterTable() {
  live rows = state.report.trips.map(trip => row_for(trip))
  live columns = [
    data_table.column("written", "Written"),
    data_table.column("from", "From"),
    data_table.column("about", "About"),
    data_table.column("questions", "Asks", sortable: false),
    data_table.column("progress", "Where it is", sortable: false),
  ]
  live table = data_table.table(@rows, row => "{row.id}", @columns, default_sort: "-written")

  <section id="letters" class="sheet panel">
    <header>
      <h2><Icon name={icons.mails}/>"All the letters"</h2>
      <data_table.Search table={@table} label="Search the letters"/>
    </header>
    <data_table.Table table={@table} label="Letters">
      view cell(row, field) {
        match field {
          "written" => <DateLink row={row}/>
          "from" => <span
            class="sender"
            class.outward={row.is_ours}
            class.homeward={not row.is_ours}
          >
            {row.from}
          </span>
          else => "{@table.cell_text(row, field)}"
        }
      }
    </data_table.Table>
    <data_table.Footer table={@table}/>
  </section>
}

view DateLink(row: Row) {
  live date = words.date(row.written.day_number())

  <button class="link" aria-label="{@date}, from {row.from}" on.click={selection.show(row.id)}>
    {@date}
  </button>
}
