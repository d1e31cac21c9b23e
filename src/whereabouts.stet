// Finds where a document has gone: by the renames that were reported, or else by its stamp, which
// also works for those that weren't. Failing both, a save may have respelled its name.
import ./names { path_key }
import ./news { News }
import ./searches { Search }
import ./session { Look }
import ./tree { Stamp, Tree }

// What's known of the file that goes by some name. `stamp` is what it had when it was last seen.
// While it's missing, `moved_to` is where it seems to have gone.
pub data Whereabouts {
  stamp: Stamp?,
  is_there: Bool = true,
  moved_to: Text? = none,
  lost_since: MonotonicTime? = none,  // It has been neither under its name nor there since then.
  search: Search? = none,             // while it's lost
  // those that have just given up its name, until a session claims them
  old_files: List<Text> = [],
}

pub fn Whereabouts.is_long_lost(self, look: Look, quiet: Duration) -> Bool {
  @lost_since is some(since) and look.has_waited(since, quiet)
}

// Follows the reported renames. If they don't lead to the file, it returns the stamp to look for.
pub fn Whereabouts.follow_reports(edit self, path: Str, tree: Tree, news: News) -> Stamp? {
  claim @is_there == old @is_there and (@moved_to is none or tree.stamp_of(path) is none)

  if @is_there and @moved_to is none and not news.touched.has(path_key(path)) { return none }
  trail = news.follow(path, @moved_to, tree)
  @moved_to = trail.moved_to
  @old_files.extend(trail.old_files)
  if @is_there { return none }
  if @moved_to is some(target) and tree.stamp_of(target) is some(stamp) {
    @stamp = stamp
    return none
  }

  if trail.has_left_behind(@stamp, tree) { @stamp = none }
  @stamp
}

// Where the listings have the files that no report leads to. Finding that takes a pass over the
// whole tree, so it's done for them all at once.
pub type Leads { by_stamp: Map<Stamp, Text>, respellings: Map<Text, Text> }

// `lost` has the stamp that `follow_reports` returned for each path.
pub fn Leads.new(lost: Map<Text, Stamp>, tree: Tree) -> Leads {
  Leads { by_stamp: tree.locate(Set.of(lost.values())), respellings: tree.respellings(lost.keys()) }
}

pub fn Whereabouts.follow_leads(edit self, path: Str, leads: Leads) {
  claim if old @is_there { @moved_to == old @moved_to }

  if @is_there { return }
  if @stamp is some(stamp) and leads.by_stamp.get(stamp) is some(target) {
    @moved_to = target
  } else if leads.respellings.get(path) is some(target) {
    @moved_to = target
  }
}
