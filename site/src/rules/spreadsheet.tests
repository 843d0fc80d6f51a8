import ./helpers { complete, date, incomplete }
import ./sample

const header = "date,minutes,complete,birds\n"

fn refusal(text: Str) -> Text {
  _ = read(text, date("2026-05-04"), []) catch error { return error.reason }
  "It was read."
}

test "the whole sample reads back as it was written" {
  walks = sample.make(sample.usual_seed).diary.walks.values()
  expect read(write(walks), sample.today, []) == walks
}

test "any note reads back, and none can run as a formula" (note: Text) {
  walks = [Walk { ..complete("2026-04-01", 60), note: note.trim() }]
  expect read(write(walks), sample.today, []) == walks
  expect write([Walk { ..walks[0], note: "=1+1" }]).contains("'=1+1")
}

test "a file that's typed by hand is read kindly" {
  text =
    "Birds, Date ,Complete,Minutes\nswift; hoopoe?;,2026-05-01,Y, 45\n,,,\nHOOPOE,2026-05-02,no,5\n"
  expect read(text, sample.today, ["Swift"]) == [
    Walk { ..complete("2026-05-01", 45, ["Swift"]), unsure: ["Hoopoe"] },
    incomplete("2026-05-02", 5, ["Hoopoe"]),
  ]
}

test "a bird with a question mark is never accepted, wherever the mark is" {
  typed = each("Swift?\u{a0}", "Swift? \u{feff}", "?Swift", "? Swift", "Swift??", "Swift ?")
  expect read("{header}2026-05-01,60,yes,{typed}\n", sample.today, [])
    == [Walk { ..complete("2026-05-01", 60), unsure: ["Swift"] }]
}

test "a bad file is refused with its line, and a blank is never taken for a complete list" {
  expect refusal("{header}2026-05-01,60,yes,\n2026-05-02,60,,\n")
    == "Line 3: Say yes or no under “complete”."
  expect refusal("{header}01/05/2026,60,yes,\n") == "Line 2: Write the date as in 2026-04-15."
  expect refusal("{header}2026-05-05,60,yes,\n") == "Line 2: That date hasn't come yet."
  expect refusal("date,birds\n") == "It has no column called “minutes”."
  expect refusal("") == "It has no column called “date”."
  expect refusal("{header}\"oops").starts_with("It isn't a CSV file")
}

test "no text makes the reader panic" (text: Text) { _ = refusal("{header}{text}") + refusal(text) }

test "walks that the diary has are left out, but a second one just like it is kept" {
  (first, second) = (complete("2026-04-01", 60), complete("2026-04-02", 60))
  expect unseen([first, first, second], [first]) == [first, second]
}
