// Which folders are left out of the share. Whatever is below one counts as outside it.
import io
import ./names

// Servers keep deleted files and old versions in these, and in hidden folders. They're keys.
const bins: List<Text> = ["#recycle", "#snapshot", "@recycle", "$recycle.bin"]

// Each skipped folder is the keys of the names on its path.
pub type Scope { skipped: List<List<Text>> = [] }

pub fn Scope.usual() -> Scope { Scope {} }

pub data NoSuchFolder { path: Text }

// Also leaves out these folders. Each has to be there, since a slip would publish its names.
pub fn Scope.skipping(share: Path, folders: [Text]) -> Scope {
  top = io.Folder.open_to_read(share)
  var scope = Scope {}
  for path in folders {
    keys = keys_of(path).filter(key => key is not "" | ".")
    if keys.is_empty() or not has_folder(top, keys) { fail NoSuchFolder { path } }
    scope.skipped.push(keys)
  }

  scope
}

fn keys_of(path: Str) -> List<Text> { path.split('/').map(name => names.key(name)) }

fn has_folder(top: io.Folder, keys: [Text]) -> Bool {
  var found: List<Text> = [""]
  for key in keys {
    for folder in replace(edit found, []) {
      for entry in top.list(folder) {
        if entry.stat.kind is :folder and names.key(entry.name) == key {
          found.push(names.join(folder, entry.name))
        }
      }
    }
  }

  not found.is_empty()
}

// Whether this folder is left out, or is below one that is.
pub fn Scope.leaves_out_folder(self, folder: Str) -> Bool {
  keys = keys_of(folder)
  folder.split('/').any(name => name.starts_with("."))
    or keys.any(key => bins.has(key))
    or @skipped.any(path => keys.first_items(path.size) == path)
}

pub fn Scope.leaves_out(self, file: Str) -> Bool { @leaves_out_folder(names.folder_of(file)) }
