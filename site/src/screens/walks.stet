// The diary itself: every walk, to search, correct or delete.
import fields
import icons { Icon }
import time { Date }
import extra/data_table
import widgets/toasts
import ../notebook
import ../rules/walk { Walk }
import ../words
import ./backup { Backup, FileFormat }
import ./walk_form

data Row { id: Text, date: Date, minutes: Int, kind: Text, birds: Text, note: Text }

Row is fields.Fields

fn row_for(id: Str, walk: Walk) -> Row {
  Row {
    id,
    date: walk.date,
    minutes: walk.minutes,
    kind: if walk.is_complete { "Complete" } else { "Incomplete" },
    birds: (walk.accepted + walk.unsure.map(bird => "{bird}?")).join(", "),
    note: walk.note,
  }
}

// Undo puts the walk back in the diary that it came from, even if another is open by then.
action delete(id: Text) {
  overlap if running

  book = copy notebook.book
  walk = copy (notebook.current.walks.get(id) else return)
  notebook.remove_walk(book, id)
  if await toasts.show_with_button(
    "Deleted the walk of {words.date_and_year(walk.date)}.",
    "Undo",
  ) {
    notebook.restore_walk(book, id, walk)
  }
}

pub view Walks() {
  live rows = notebook.current.walks.map((id, walk) => row_for(id, walk))
  live columns = [
    data_table.column("date", "Date"),
    data_table.column("minutes", "Length", searchable: false),
    data_table.column("kind", "List", filter: true),
    data_table.column("birds", "Birds", sortable: false, cell_class: "wrap", also_shows: ["note"]),
    data_table.actions_column("Edit or delete", width: 96),
  ]

  live table = data_table.table(@rows, row => row.id, @columns, default_sort: "-date")

  <title>"Walks · Spring Arrival Diary"</title>
  <header>
    <hgroup>
      <h1>"Walks"</h1>
      <p>
        "{@rows.size.with_noun("walk", "walks")}, {words.length(@rows.sum(row => row.minutes))} in all"
      </p>
    </hgroup>
    <Backup/>
  </header>
  <div class="sheet stack">
    <data_table.Toolbar table={@table}/>
    <data_table.Table
      table={@table}
      label="Walks"
      empty="No walks yet. Log one, even if it found nothing."
    >
      view cell(row, field) { <Cell row={row} field={field}/> }
    </data_table.Table>
    <data_table.Footer table={@table}/>
  </div>
  <FileFormat/>
}

view Cell(row: Row, field: Str) {
  match field {
    "date" => "{words.date_and_year(row.date)}"
    "minutes" => "{words.length(row.minutes)}"
    "kind" => <span class="badge" class.success={row.kind == "Complete"}>{row.kind}</span>
    "birds" => <div>
      if row.birds.is_empty() { <span class="muted">"Nothing listed"</span> } else { {row.birds} }
      if not row.note.is_empty() { <small class="walk-note">{row.note}</small> }
    </div>
    else => <div class="walk-buttons"><Buttons row={row}/></div>
  }
}

view Buttons(row: Row) {
  <button
    class="ghost icon"
    aria-label="Edit the walk of {words.date_and_year(row.date)}"
    on.click={walk_form.correct(row.id)}
  >
    <Icon name={icons.pencil}/>
  </button>
  <button
    class="ghost icon"
    aria-label="Delete the walk of {words.date_and_year(row.date)}"
    on.click={delete(row.id)}
  >
    <Icon name={icons.trash}/>
  </button>
}
