import test_tabs { BrowserTab, css, open_tab }
import ../rules/helpers { complete }
import ../steps { add_bird, enter, import_rows, lists, open_own_diary }

with test_tabs

fn with_one_walk() -> BrowserTab {
  tab = open_own_diary("2027-05-10", [complete("2027-05-01", 60, ["Robin", "Swallow"])])
  tab.click("Walks")
  tab
}

fn begin_walk(tab: BrowserTab, birds: [Str]) {
  tab.click("Log a walk")
  tab.type("Minutes out", "30")
  tab.click("Complete list")
  for bird in birds { enter(tab, bird) }
}

// The names at the end of the question, with a space between them. It's none if none is asked
// about.
fn asked(tab: BrowserTab) -> Text? {
  said = try tab.texts(css("dialog:not(.walk-form) p")).first()
  (try said.cut_text("would be a bird of its own:").1).words().list().join(" ")
}

test "half-typed names aren't saved as birds unless she goes on" {
  tab = with_one_walk()
  begin_walk(tab, ["rob"])
  tab.type("Birds found", "Swal")
  tab.focus("Note")
  tab.click("Save walk")
  expect lists(tab) == ["Robin, Swallow"] and asked(tab) == "Rob Swal"

  tab.click("Keep writing")
  expect lists(tab) == ["Robin, Swallow"] and asked(tab) is none
  expect tab.texts(css(".chip")) == ["Rob ? ×", "Swal ? ×"]
  expect tab.value("Minutes out") == "30" and tab.is_checked("Complete list")

  tab.click("Save walk")
  tab.click("Save as written")
  expect lists(tab) == ["Rob, Swal", "Robin, Swallow"] and tab.count(css("dialog")) == 0
}

test "names from her diary and the field guide are saved with no question" {
  tab = with_one_walk()
  begin_walk(tab, ["Robin", "Swallow", "Cuckoo"])
  tab.click("Save walk")
  expect lists(tab) == ["Robin, Swallow, Cuckoo", "Robin, Swallow"]
}

test "an import asks once about its new names, and they're known from then on" {
  set_time_limit(2m)
  tab = with_one_walk()
  rows = "2027-05-02,60,yes,Swifts; robin.\n2027-05-03,60,yes,2 Swift?; Cuckoo; swifts"
  import_rows(tab, rows)
  expect lists(tab) == ["Robin, Swallow"] and asked(tab) == "2 Swift Swifts"
  tab.click("Don't import")
  expect lists(tab) == ["Robin, Swallow"]

  import_rows(tab, rows)
  tab.click("Import anyway")
  expect lists(tab) == ["Cuckoo, Swifts, 2 Swift?", "Swifts, Robin", "Robin, Swallow"]
  begin_walk(tab, ["swifts"])
  tab.click("Save walk")
  expect lists(tab)[0] == "Swifts" and tab.count(css("dialog")) == 0
}

test "an edit asks about a doubtful new name, and not about the walk's own or one under Birds" {
  tab = with_one_walk()
  add_bird(tab, "Hoopoe")
  tab.visit("/?show=walks")
  tab.click("Edit the walk of 1 May 2027")
  for bird in ["hoopoe", "Wryneck?"] { enter(tab, bird) }
  tab.click("Save walk")
  expect asked(tab) == "Wryneck"
  tab.press("escape")
  expect lists(tab) == ["Robin, Swallow"] and tab.count(css(".chip")) == 4
  tab.click("Save walk")
  tab.click("Save as written")
  expect lists(tab) == ["Robin, Swallow, Hoopoe, Wryneck?"]
}

test "new names share one question with an import's other warnings" {
  tab = with_one_walk()
  import_rows(tab, "2027-05-01,60,yes,Swallows")
  expect tab.has_text(css("dialog"), "a different walk on 1 May 2027") and asked(tab) == "Swallows"
  tab.click("Import anyway")
  expect lists(tab).size == 2 and tab.count(css("dialog")) == 0
}

test "all of 150 new names are listed, and the question still fits a phone" {
  set_time_limit(2m)
  names = List.filled_by(150, at => "Bird {at.zero_pad(3)}")
  tab = with_one_walk()
  tab.resize(360, 640)
  import_rows(tab, "2027-05-02,60,yes,{names.reversed().join("; ")}")
  expect asked(tab) == names.join(" ") and not tab.overflows_horizontally(css("dialog"))
  for part in [css("dialog h2"), "Don't import", "Import anyway"] {
    box = tab.bounding_box(part)
    expect box.y >= 0.0 and box.y + box.height <= 640.0
  }
}

test "a name that another tab takes out of the diary while she answers is asked about too" {
  set_time_limit(2m)
  is_import = each(true, false)
  tab = with_one_walk()
  other = open_tab("/?show=walks")
  if is_import {
    import_rows(tab, "2027-05-10,30,yes,Robin; Wren")
  } else {
    begin_walk(tab, ["Robin", "Wren"])
    tab.click("Save walk")
  }

  go_on = if is_import { "Import anyway" } else { "Save as written" }
  expect asked(tab) == "Wren"
  other.click("Delete the walk of 1 May 2027")
  tab.click(go_on)
  expect asked(tab) == "Robin Wren" and other.is_visible("0 walks, 0 min in all")
  tab.click(go_on)
  expect lists(other) == ["Robin, Wren"]
}

test "a yes to a new name isn't a yes to replacing what another tab has saved" {
  set_time_limit(2m)
  is_while_asking = each(true, false)
  tab = with_one_walk()
  other = open_tab("/?show=walks")
  for it in [tab, other] { it.click("Edit the walk of 1 May 2027") }
  enter(tab, "Wren")
  if is_while_asking { tab.click("Save walk") }
  other.type("Note", "Windy")
  other.click("Save walk")
  tab.click(if is_while_asking { "Save as written" } else { "Save walk" })
  expect lists(other) == ["Robin, Swallow Windy"] and asked(tab) == "Wren"
  tab.click("Replace it")
  expect lists(other) == ["Robin, Swallow, Wren"] and tab.count(css("dialog")) == 0
}
