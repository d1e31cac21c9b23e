// Which folders are left out of the share. Whatever is below one counts as outside it.
import ./names

// Servers keep deleted files and old versions in these, and in hidden folders. They're keys.
const bins: List<Text> = ["#recycle", "#snapshot", "@recycle", "$recycle.bin"]

pub type Scope {}

pub fn Scope.usual() -> Scope { Scope {} }

// Whether this folder is left out, or is below one that is.
pub fn Scope.leaves_out_folder(self, folder: Str) -> Bool {
  folder.split('/').any(name => name.starts_with(".") or bins.has(names.key(name)))
}

pub fn Scope.leaves_out(self, file: Str) -> Bool { @leaves_out_folder(names.folder_of(file)) }
