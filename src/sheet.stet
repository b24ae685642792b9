// Reads the CSV files that a grower keeps in a spreadsheet, and says where a mistake is.

import csv
import unicode

// What's wrong with a row. `each_row` adds where it is.
pub data BadRow { reason: Text }

pub data Mistake { file: Text, line: Int, reason: Text }

pub Mistake is Shown {
  fn text(self) -> Text { "{@file}, line {@line}: {@reason}" }
}

pub type Name = Text where not unicode.trim(it).is_empty(), "can't be blank"

// Two names mean the same thing if they have the same key.
pub fn key(name: Str) -> Text { unicode.name_key(name) }

// Splits a cell such as "gap; crooked stem".
pub fn names_in(cell: Str) -> List<Str> {
  cell.split(';').map(name => unicode.trim(name)).filter(name => not name.is_empty())
}

pub fn text_of(file: Str, take bytes: List<u8>) -> Text {
  if bytes.find_invalid_utf8() is some(at) {
    line = bytes[..at].count(byte => byte == '\n') + 1
    fail Mistake { file, line, reason: "this isn't UTF-8; save the file as CSV UTF-8" }
  }

  bytes.into_text() else panic("every byte was valid")
}

// Passes each row to `handle`, with its line number. Every column of T has to be there, even one
// whose cells may be blank, or a misspelled "defects" would put every tree in the best grade.
pub fn each_row<T: csv.Csv + Owned>(file: Str, text: Str, handle: fn(T, Int) fails BadRow) {
  var reader = csv.named_reader(text, ',') catch e { fail not_csv(file, e) }
  reader.rename_columns(name => key(name)) catch e { fail not_csv(file, e) }
  for column in csv.column_names<T>() {
    if not reader.names.has(column) {
      fail Mistake { file, line: reader.line, reason: "there's no column called \"{column}\"" }
    }
  }

  while (reader.next() catch e { fail not_csv(file, e) }) {
    if reader.row.all(cell => cell.is_blank()) { continue }
    line = reader.line
    row = reader.decode<T>(csv.RecordOptions { trim_cells: true }) catch e {
      fail Mistake { file, line, reason: "\"{e.column}\" {e.message}" }
    }

    handle(row, line) catch e { fail Mistake { file, line, reason: e.reason } }
  }
}

fn not_csv(file: Str, error: csv.ParseError) -> Mistake {
  Mistake { file, line: error.line, reason: "{error.kind.message()}" }
}
