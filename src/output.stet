// Saves a set of sheets in a folder.
import io
import ./atlas { Atlas }

pub fn file_name(number: Int) -> Text { "sheet-{number.zero_pad(3)}.svg" }

fn is_sheet_name(name: Str) -> Bool {
  number = name.trim_prefix("sheet-").trim_suffix(".svg").to_int() else return false
  number >= 1 and name == file_name(number)
}

expect ["sheet-001.svg", "sheet-1234.svg"].all(name => is_sheet_name(name))

expect not ["sheet-1.svg", "sheet-001 copy.svg", "001", "sheet-000.svg"].any(
  name => is_sheet_name(name)
)

// An earlier run's sheets wouldn't join up with these, so they go first. Then even a run that fails
// halfway doesn't leave a mixture.
pub fn replace_sheets(folder: Path, atlas: Atlas, title: Str) {
  io.make_folders(folder)
  _lock = io.lock("{folder}/")
  for name in io.list_names(folder) {
    if is_sheet_name(name) { io.remove("{folder}/{name}") }
  }

  for sheet in atlas.sheets {
    io.save("{folder}/{file_name(sheet.number)}", atlas.draw(sheet, title))
  }
}
