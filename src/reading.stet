// What the tracker reads in a companion: who opened it, when, and whether that name can be trusted.
// None of it changes how a document stands.
part of tracker

// Takes in each companion as this look has listed it.
fn Tracker.read_companions(edit self, tree: Tree, look: Look, read_start: fn(Str) -> Contents) {
  claim keeps_sessions(old @pairings, @pairings)

  for companion, edit pairing in @pairings {
    if tree.companion_at(companion) is some(found) {
      is_rewritten = found.stamp != pairing.stamp
      pairing.note_writing(is_rewritten, look)
      if pairing.needs_reading(is_rewritten) {
        pairing.take_in(read_name(@habits, companion, read_start), look)
      }

      (pairing.stamp, pairing.folder_inode) = (found.stamp, tree.inode_above(companion))
    }

    pairing.byline.expire(look, @patience.quiet)
  }
}

// Writing a leftover's companion is a new opening, and is all that ends its having been a leftover.
fn Pairing.note_writing(edit self, is_rewritten: Bool, look: Look) {
  if is_rewritten and not @was_live { @opened_at = look.ended }
  @was_leftover = @phase is :leftover or (@was_leftover and not is_rewritten)
}

fn Pairing.needs_reading(self, is_rewritten: Bool) -> Bool {
  // A hold can revive a leftover before any listing shows that it has been rewritten.
  is_revived = @phase is :live and not @was_live
  is_rewritten or @was_touched or is_revived or not @byline.is_read
}

fn Pairing.take_in(edit self, reading: Reading, look: Look) {
  @byline.take_in(reading, @was_live, look)

  // It may be a colleague's, so the wait for its name only begins once that can be read.
  if reading is :leased and @byline.name is none { @opened_at = look.ended }
}

fn read_name(habits: Habits, companion: Str, read_start: fn(Str) -> Contents) -> Reading {
  layout = habits.layout_of(names.name_of(companion)) else return :nameless
  match read_start(companion) {
    :start(bytes) => if layout.name_in(bytes) is some(name) { :named(name) } else { :nameless }
    :leased => :leased
    :unreadable => :unreadable
  }
}

// A companion can move before it has a name. The pairing that it leaves behind takes the new one's,
// or it would pass for a session that closed nameless.
fn Tracker.name_moved_companions(edit self, tree: Tree) {
  claim every companion, _ in @pairings { (old @pairings).has(companion) }
  claim every companion, before in old @pairings {
    @pairings.get(companion) is some(now) and now == Pairing { ..before, byline: now.byline }
  }

  if @documents.all((_, document) => document.file.moved_to is none) { return }
  var editors = Map<(Text, Text), Text>()
  for companion, pairing in @pairings {
    if tree.companion_at(companion) is none { continue }
    name = pairing.byline.name else continue
    for path in pairing.files.documents {
      editors[(pairing.program, @documents[path].file.moved_to else path)] = name
    }
  }

  for companion, edit pairing in @pairings {
    if pairing.byline.name is not none or tree.companion_at(companion) is not none { continue }
    for path in pairing.files.documents {
      place = @documents[path].file.moved_to else continue
      pairing.byline = Byline.new(editors.get((pairing.program, place)) else continue)
    }
  }
}

// Returns the name that a session would leave if it ended now. One that has outlasted its
// companion's doesn't count, as someone else may have opened the document. Nor does a revived
// leftover's, as anyone may have saved the document and then cleared that away.
pub fn Tracker.closing_name(self, found: Evidence) -> Text? {
  pairing = @pairings[found.companion]
  is_sure = found.shows_open() and not pairing.byline.is_blank() and not pairing.was_leftover
  if is_sure { found.editor } else { none }
}

// Returns the companion and the editor of each session whose companion has gone, if it had a name.
pub fn Tracker.closing_editors(self, tree: Tree) -> List<(Text, Text)> {
  @pairings.filter_map((companion, pairing) => {
    if tree.companion_at(companion) is not none { return none }
    (companion, try pairing.byline.name)
  })
}
