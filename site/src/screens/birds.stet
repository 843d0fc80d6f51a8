// Her birds: which to follow, when to expect them, and which half of the year is spring.
import fields
import router
import text_search
import extra/data_table
import widgets/combobox { Combobox }
import ../drawing/portrait { Portrait }
import ../notebook
import ../rules/bird_names
import ../rules/diary { Kind }
import ../rules/spring { Hemisphere }
import ./bird_link { BirdLink }
import ./choices { KindChoice, StartDate, UsualDate }
import ./rename_form { RenameForm }

data Row { bird: Text, walks: Int, kind: Kind }

Row is fields.Fields

fn row_for(bird: Text) -> Row {
  Row {
    bird,
    walks: notebook.current.walks.count((_, walk) => walk.outcome(bird) is :found | :unsure),
    kind: notebook.current.choices_for(bird).kind(),
  }
}

pub view Birds() {
  var renaming: Text? = none

  live rows = notebook.birds.map(row_for)
  live columns = [
    data_table.column("bird", "Bird"),
    data_table.column("walks", "Walks"),
    data_table.column("kind", "Follow"),
    data_table.column("start_date", "Start date", sortable: false, has_data: false),
    data_table.column("usual_date", "Usually arrives", sortable: false, has_data: false),
    data_table.actions_column("Rename or remove", width: 140),
  ]

  live table = data_table.table(@rows, row => row.bird, @columns)

  <title>"Birds · Spring Arrival Diary"</title>
  <hgroup>
    <h1>"Birds"</h1>
    <p>
      "Stop following a resident or a one-off, and it stays on your lists but gets no estimates. If a few stay the winter, give a start date, and earlier walks won't count for that bird. Give a usual date, from a bird report or from memory, and a bird can be due in your very first spring."
    </p>
  </hgroup>
  <div class="sheet stack">
    <div class="bird-tools"><AddBird/><SpringChoice/></div>
    <data_table.Table
      table={@table}
      label="Birds"
      empty="No birds yet. Add one that you're waiting for."
    >
      view cell(row, field) {
        <Cell row={row} field={field} on.rename={@renaming = row.bird}/>
      }
    </data_table.Table>
    <data_table.Footer table={@table}/>
  </div>
  if @renaming is some(bird) { <RenameForm bird={bird} on.close={@renaming = none}/> }
}

view Cell(row: Row, field: Str, on.rename) {
  match field {
    "bird" => <span class="named">
      <Portrait bird={row.bird}/>
      if row.kind != :not_followed { <BirdLink bird={row.bird}/> } else { {row.bird} }
    </span>
    "walks" => "{row.walks}"
    "kind" => <KindChoice bird={row.bird}/>
    "start_date" => if row.kind != :not_followed { <StartDate bird={row.bird}/> }
    "usual_date" => if row.kind != :not_followed { <UsualDate bird={row.bird}/> }
    else => <div class="bird-buttons">
      <button class="small" aria-label="Rename {row.bird}" on.click={on.rename()}>"Rename"</button>
      if row.walks == 0 {
        <button
          class="ghost icon"
          aria-label="Remove {row.bird}"
          on.click={notebook.forget(row.bird)}
        >
          "×"
        </button>
      }
    </div>
  }
}

view AddBird() {
  var typed = ""
  var refusal: bird_names.Refusal? = none

  live matches = notebook.known_names.filter(name => {
    not notebook.birds.has(name) and text_search.contains(name, @typed)
  })

  task guard_the_name {
    run while not @typed.is_blank()

    await router.ask_before_leaving("Leave without adding this bird?")
  }

  fn add(name: Str) {
    @refusal = bird_names.separator_in(name)
    if @refusal is not none { return }
    bird = bird_names.spelling(name, notebook.known_names) else return
    notebook.follow(bird)
    @typed = ""
  }

  <form on.submit={add(copy @typed)}>
    <Combobox
      aria-label="A bird to wait for"
      placeholder="A bird to wait for"
      no_options=""
      text={@typed}
      options={@matches}
      on.input={
        @typed = value
        @refusal = none
      }
      on.pick={add(value)}
    >
      view row(name) { {name} }
    </Combobox>
    <button disabled={@typed.is_blank()}>"Add"</button>
    if @refusal is some(it) { <p class="refused" role="alert">{it.message}</p> }
  </form>
}

view SpringChoice() {
  <select
    aria-label="Hemisphere"
    value={notebook.season.hemisphere}
    on.change={notebook.set_hemisphere(value)}
  >
    <option value={Hemisphere.north.name}>"Northern spring, January to June"</option>
    <option value={Hemisphere.south.name}>"Southern spring, July to December"</option>
  </select>
}
