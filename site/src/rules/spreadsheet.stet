// Walks as a CSV file, for a backup or for typing in old notebooks. Writing and reading are parts
// of one module, since it's proved that what one writes, the other reads back.
import csv
import time { Date }
import ./bird_list { Listed }
import ./bird_names
import ./entry { Entry }
import ./walk { Walk }

part spreadsheet/writing
part spreadsheet/reading
part claims/spreadsheet
part proofs/spreadsheet

pub const columns: List<Text> = ["date", "minutes", "complete", "birds", "note"]

// A walk as the text in its cells.
data Row { date: Text, minutes: Text, complete: Text, birds: Text, note: Text }
