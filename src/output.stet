// Saves a set of sheets in a folder.
import io
import ./atlas { Atlas }

pub fn file_name(number: Int) -> Text { "sheet-{number.zero_pad(3)}.svg" }

fn is_sheet_name(name: Str) -> Bool {
  number = name.trim_prefix("sheet-").trim_suffix(".svg").to_int() else return false
  number >= 1 and name == file_name(number)
}

expect ["sheet-001.svg", "sheet-1234.svg"].all(name => is_sheet_name(name))

expect not ["sheet-1.svg", "sheet-001 copy.svg", "001", "sheet-000.svg"].any(
  name => is_sheet_name(name)
)

fn path_in(folder: Path, name: Str) -> Path { "{folder}/{name}" }

// An earlier run's sheets wouldn't join up with these, so they go first. Then even a run that fails
// halfway doesn't leave a mixture.
pub fn replace_sheets(folder: Path, atlas: Atlas, title: Str) {
  // Only sheets are removed.
  claim before io.remove(path, _) {
    last is_sheet_name(name) returned true and identical(path, path_in(folder, name))
  }

  // Runs take turns, and saving only begins once the removals are over and have all worked.
  claim before io.remove(_, _) { io.lock returned _ and not io.save called }
  claim before io.save(_, _, _) { io.lock returned _ and not io.remove failed }

  claim if succeeds {
    io.save never failed and io.save.calls.size == atlas.sheets.size
  }

  claim never uses files except [io.make_folders, io.lock, io.list_names, io.remove, io.save]

  io.make_folders(folder)
  _lock = io.lock("{folder}/")
  for name in io.list_names(folder) {
    if is_sheet_name(name) { io.remove(path_in(folder, name)) }
  }

  for sheet in atlas.sheets {
    io.save(path_in(folder, file_name(sheet.number)), atlas.draw(sheet, title))
  }
}
