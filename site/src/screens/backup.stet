// The buttons that take the walks out to a file, and bring a file's walks in.
import browser
import icons { Icon }
import page
import uploads
import widgets/toasts
import ../notebook
import ../rules/duplicates
import ../rules/import_warnings
import ../rules/spreadsheet
import ./before_saving { Prompt }

fn download() {
  notebook.check_the_date()
  text = spreadsheet.write(notebook.current.walks.values())
  name = if notebook.is_sample { "sample-walks.csv" } else { "walks-{notebook.today}.csv" }
  Files.download(File([text], name))
}

fn refuse(reason: Str) {
  toasts.show("Nothing was imported. {reason}", kind: :error, duration: 0s)
}

action import_file(file: File) {
  overlap if running

  text = await Files.read_text(file) else return refuse("Save the file as CSV in UTF-8.")
  if notebook.is_sample { return refuse("Your own diary is no longer open.") }
  notebook.check_the_date()
  written = spreadsheet.read(text, notebook.today, notebook.known_names) catch error {
    return refuse(error.reason)
  }

  warnings =
    import_warnings.about(text, written, notebook.current.walks.values(), notebook.known_names)
  prompt = Prompt { warnings, accept: "Import anyway", decline: "Don't import" }
  walks = await before_saving.agree(written, () => prompt) else return
  fresh = duplicates.unseen(walks, notebook.current.walks.values())
  if fresh.is_empty() {
    return toasts.show("That file has no walks that are new to your diary.")
  }

  var ids = List<Text>()
  for walk in fresh {
    id = page.uuid()
    notebook.save_walk(:own, id, walk)
    ids.push(id)
  }

  if await toasts.show_with_button("Imported {ids.size.with_noun("walk", "walks")}.", "Undo") {
    for id in ids { notebook.remove_walk(:own, id) }
  }
}

pub view Backup() {
  <div class="row">
    if not notebook.is_sample {
      <uploads.FileButton
        accept=".csv,text/csv"
        multiple={false}
        on.files={for file in value { import_file(file) }}
      >
        <Icon name={icons.upload}/>"Import CSV"
      </uploads.FileButton>
    }
    <button on.click={download()}><Icon name={icons.download}/>"Export CSV"</button>
  </div>
}

pub view FileFormat() {
  <details>
    <summary>"Typing in old notebooks"</summary>
    <p>
      "Import a spreadsheet with a row for each walk, saved as CSV. Put semicolons between birds, and a question mark after one that you weren't sure of. If you only noted first dates, say no under “complete”."
    </p>
    <pre>
      "date,minutes,complete,birds,note\n2019-04-13,90,yes,Swallow; Blackcap; Cuckoo?,River path"
    </pre>
  </details>
}
