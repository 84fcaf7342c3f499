// Replaces the sheets in the user's folder. Only this module writes or removes a file.
import file_details
import io
import ./sheet_files { SheetFile }

fn file_in(folder: Path, name: Str) -> Path { "{folder}/{name}" }

fn is_folder(path: Path) -> Bool { file_details.metadata(path, false)?.kind == :folder }

// The names come sorted, so a key goes before its puzzle, and is never left by itself.
fn remove_old_sheets(folder: Path) {
  claim never uses files except [files.read, io.remove]
  claim before io.remove(path, _) {
    last io.list_names(folder) returned names and any name in names {
      sheet_files.is_sheet_name(name) and path == file_in(folder, name)
    }
  }

  claim if succeeds {
    last io.list_names(folder) returned names and every name in names {
      not sheet_files.is_sheet_name(name)
        or is_folder(file_in(folder, name)) returned true
        or io.remove(file_in(folder, name)) returned _
    }
  }

  for name in io.list_names(folder) {
    if sheet_files.is_sheet_name(name) and not is_folder(file_in(folder, name)) {
      io.remove(file_in(folder, name))
    }
  }
}

// Every old sheet is removed before any new one is saved. So a run that stops partway never leaves
// its sheets beside another run's.
pub fn save(folder: Path, files: [SheetFile]) {
  claim never uses files except [files.read, io.make_folders, io.lock, remove_old_sheets, io.save]
  claim before remove_old_sheets(_) { io.save never called }
  claim before io.save(path, contents) {
    remove_old_sheets(folder) returned _
      and io.save never failed
      and files.get(io.save.calls.size) is some(file)
      and path == file_in(folder, file.name)
      and contents == file.contents.bytes
  }

  claim if succeeds { io.save.calls.size == files.size and io.save never failed }

  io.make_folders(folder)
  _lock = io.lock("{folder}/")
  remove_old_sheets(folder)
  for file in files { io.save(file_in(folder, file.name), file.contents) }
}
