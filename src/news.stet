// What the system has reported since the last look. It shows what came and went in between.
import ./names { path_key }
import ./tree { Stamp, Tree }

pub type News {
  pub readonly touched: Set<Text> = Set(),  // by `path_key`
  pub readonly renames: List<(Text, Text)> = [],
  positions: Map<Text, List<Int>> = Map(),  // of the renames, by the old name
  pub readonly has_gaps: Bool = false,
}

pub fn News.none() -> News { News {} }
pub fn News.touch(edit self, path: Str) { @touched.add(path_key(path)) }

pub fn News.note_rename(edit self, from: Str, to: Str) {
  @positions.get_or_insert(from, []).push(@renames.size)
  @renames.push((copy from, copy to))
}

pub fn News.note_gap(edit self) { @has_gaps = true }
pub fn News.may_touch(self, key: Str) -> Bool { @has_gaps or @touched.has(key) }

// Where a document is now, if that's not under its name, and the other files that have had the
// name.
pub data Trail { moved_to: Text?, old_files: List<Text> }

// Whether the stamp is an old file's, so that it can't be used to find the document.
pub fn Trail.has_left_behind(self, stamp: Stamp?, tree: Tree) -> Bool {
  stamp is not none and @old_files.any(file => tree.stamp_of(file) == stamp)
}

// Follows a name through the reported renames, given where its file was already known to have gone.
pub fn News.follow(self, path: Str, known: Text?, tree: Tree) -> Trail {
  claim result.moved_to is none or tree.stamp_of(path) is none

  // The name only moves with its folder. `files` are those that have left it, in order.
  var home = copy path, files: List<Text> = if known is some(place) { [place] } else { [] }
  var start = 0
  while @next_rename(copy files + [home], start) is some(at) {
    (from, to) = @renames[at]
    start = at + 1
    for edit file in files {
      target = names.after_rename(file, from, to) else continue
      if not names.is_scratch(names.name_of(target)) { file = target }
    }

    if from != home {
      if names.after_rename(home, from, to) is some(target) { home = target }
    } else if not names.is_scratch(names.name_of(to)) {
      files.push(to)
    }
  }

  if home != path and (files.is_empty() or tree.stamp_of(home) is not none) { files.push(home) }
  files.retain(file => not tree.scope.leaves_out(file))  // A folder above it can take it there.
  moved_to = if tree.stamp_of(path) is none { files.pop() } else { none }
  Trail { moved_to, old_files: files }
}

// Returns the position of the first rename, from `start` on, of one of these paths or a folder
// above.
fn News.next_rename(self, paths: [Text], start: Int) -> Int? {
  var first: Int? = none
  for path in paths {
    var above = path[..]
    while above != "" {
      if @positions.get(above) is some(all)
          and all.get(all.partition_point(at => at < start)) is some(next) {
        first = min(first else next, next)
      }

      above = names.folder_of(above)
    }
  }

  first
}

pub fn News.follow_folder(self, folder: Str, tree: Tree) -> Text {
  inside = names.join(folder, ".")
  copy names.folder_of(@follow(inside, none, tree).moved_to else inside)
}
