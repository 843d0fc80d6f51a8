import test_tabs { BrowserTab, css }
import ../rules/helpers { complete }
import ../steps { fill_diary, open_own_diary }

with test_tabs

fn with_one_walk() -> BrowserTab {
  tab = open_own_diary("2027-05-10")
  fill_diary(tab, [complete("2027-05-01", 60, ["Robin", "Swallow"])])
  tab.click("Walks")
  tab
}

fn begin_walk(tab: BrowserTab, birds: [Str]) {
  tab.click("Log a walk")
  tab.type("Minutes out", "30")
  tab.click("Complete list")
  for bird in birds {
    tab.type("Birds found", bird)
    tab.press("enter")
  }
}

fn importing(tab: BrowserTab, rows: Str) {
  tab.add_file("walks.csv", "text/csv", "date,minutes,complete,birds\n{rows}\n".bytes)
  tab.type(css("input[type=file]"), "walks.csv")
}

// The names at the end of the question, with a space between them. It's none if none is asked
// about.
fn asked(tab: BrowserTab) -> Text? {
  said = try tab.texts(css("dialog:not(.walk-form) p")).first()
  (try said.cut_text("would be a bird of its own:").1).words().list().join(" ")
}

fn lists(tab: BrowserTab) -> List<Text> { tab.texts(css("tbody td:nth-child(4)")) }

test "half-typed names aren't saved as birds unless she goes on" {
  tab = with_one_walk()
  begin_walk(tab, ["rob"])
  tab.type("Birds found", "Swal")
  tab.focus("Note")
  tab.click("Save walk")
  expect lists(tab) == ["Robin, Swallow"] and asked(tab) == "Rob Swal"

  tab.click("Keep writing")
  expect lists(tab) == ["Robin, Swallow"] and asked(tab) is none
  expect tab.texts(css(".chip")) == ["Rob ? ×", "Swal ? ×"]
  expect tab.value("Minutes out") == "30" and tab.is_checked("Complete list")

  tab.click("Save walk")
  tab.click("Save as written")
  expect lists(tab) == ["Rob, Swal", "Robin, Swallow"] and tab.count(css("dialog")) == 0
}

test "names from her diary and the field guide are saved with no question" {
  tab = with_one_walk()
  begin_walk(tab, ["Robin", "Swallow", "Cuckoo"])
  tab.click("Save walk")
  expect lists(tab) == ["Robin, Swallow, Cuckoo", "Robin, Swallow"]
}

test "an import asks once about its new names, and they're known from then on" {
  set_time_limit(2m)
  tab = with_one_walk()
  rows = "2027-05-02,60,yes,Swifts; robin.\n2027-05-03,60,yes,2 Swift?; Cuckoo; swifts"
  importing(tab, rows)
  expect lists(tab) == ["Robin, Swallow"] and asked(tab) == "2 Swift Swifts"
  tab.click("Don't import")
  expect lists(tab) == ["Robin, Swallow"]

  importing(tab, rows)
  tab.click("Import anyway")
  expect lists(tab) == ["Cuckoo, Swifts, 2 Swift?", "Swifts, Robin", "Robin, Swallow"]
  begin_walk(tab, ["swifts"])
  tab.click("Save walk")
  expect lists(tab)[0] == "Swifts" and tab.count(css("dialog")) == 0
}
