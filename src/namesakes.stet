// The documents that each waiting person's words fit, and whether each appeared before or after
// their own was lost. A file's dates can't say, since a save renews them all.
import ./asking
import ./line { Ticket }
import ./names
import ./scope { Scope }
import ./session { Look }
import ./tree { Stamp, Tree }

// `era` is the one that it appeared in. Once it `has_left` its path, it's only known by its stamp.
pub data Sighting { stamp: Stamp, era: Int, has_left: Bool = false }

// A new era begins whenever a document that someone waits for is lost.
pub data Sightings {
  era: Int = 0,
  lost_in: Map<Text, Int> = Map(),                    // each such document's era
  by_ending: Map<Text, Map<Text, Sighting>> = Map(),  // by `asking.ending_of`, and then by path
}

// Forgets every file that's left out.
pub fn Sightings.forget(edit self, scope: Scope) {
  @lost_in.retain((path, _) => not scope.leaves_out(path))
  for _, edit fits in @by_ending { fits.retain((path, _) => not scope.leaves_out(path)) }
}

pub type Namesakes {
  pub readonly seen: Sightings,
  quiet: Duration,
  absent_since: Map<Text, MonotonicTime> = Map(),
}

pub fn Namesakes.new(take seen: Sightings, quiet: Duration) -> Namesakes {
  Namesakes { seen, quiet }
}

// Returns those that may only be away for a save.
pub fn Namesakes.hidden(self, now: MonotonicTime) -> List<Text> {
  @absent_since.keys().filter(path => now - @absent_since[path] < @quiet)
}

// The era in which someone's document was lost, and the documents that their words fit, by path.
pub type Loss { era: Int, fits: read Map<Text, Sighting> }

// Returns none unless the last look had this person in line, and found their document lost.
pub fn Namesakes.loss_of(self, ticket: Ticket) -> Loss? {
  Loss {
    era: try @seen.lost_in.get(ticket.document),
    fits: try @seen.by_ending.get(asking.ending_of(ticket.request.asked)),
  }
}

// Whether the last look found a document that has appeared since the loss.
pub fn Loss.has_new_namesake(self) -> Bool {
  @fits.any((_, each) => each.era >= @era and not each.has_left)
}

// Whether this document is one from before the loss, though it may have been moved or saved since.
// One that's too new for the last look to have found isn't.
pub fn Loss.was_there_before(self, document: Str, stamp: Stamp) -> Bool {
  @fits.any((path, each) => {
    each.era < @era and (each.stamp == stamp or (path == document and not each.has_left))
  })
}

// Takes in one look. `endings` are what people have asked for, and `lost` has those of their
// documents that have gone without trace.
pub fn Namesakes.observe(edit self, endings: Set<Text>, lost: Set<Text>, tree: Tree, look: Look) {
  @seen.lost_in.retain((path, _) => lost.has(path))
  if @seen.lost_in.size < lost.size { @seen.era += 1 }
  for path in lost {
    if not @seen.lost_in.has(path) { @seen.lost_in[path] = @seen.era }
  }

  @seen.note_arrivals(endings, tree)
  @note_departures(tree, look)
}

fn Sightings.note_arrivals(edit self, endings: Set<Text>, tree: Tree) {
  // Known words only need the documents that have changed, but new ones need them all.
  has_new_words = endings.any(ending => not @by_ending.has(ending))
  found = documents_by_ending(endings, tree, only_fresh: not has_new_words)
  eras = if has_new_words { @eras_by_path() } else { Map() }

  @by_ending.retain((ending, _) => endings.has(ending))
  for ending, documents in found {
    if edit @by_ending.get(ending) is some(fits) {
      add_sightings(edit fits, documents, @era)
    } else {
      @by_ending[ending] = first_sightings(documents, eras)
    }
  }
}

// Returns the path and stamp of the documents that each ending fits.
fn documents_by_ending(
  endings: Set<Text>,
  tree: Tree,
  only_fresh: Bool,
) -> Map<Text, Map<Text, Stamp>> {
  var found = Map<Text, Map<Text, Stamp>>()
  for ending in endings { found[ending] = Map() }

  keys = Set.of(endings.map(ending => names.key(names.name_of(ending))))
  for path, stamp in tree.documents_named(keys, only_fresh) {
    for ending in asking.endings_that_fit(path) {
      if edit found.get(ending) is some(documents) { documents[path] = stamp }
    }
  }

  found
}

fn Sightings.eras_by_path(self) -> Map<Text, Int> {
  var eras = Map<Text, Int>()
  for _, fits in @by_ending {
    for path, each in fits {
      if not each.has_left { eras[path] = each.era }
    }
  }

  eras
}

// Nothing was watching for new words. So unless other words have shown when a document appeared,
// it was always there, for all that's known.
fn first_sightings(documents: Map<Text, Stamp>, eras: Map<Text, Int>) -> Map<Text, Sighting> {
  Map.of_pairs(
    documents.map((path, stamp) => (path, Sighting { stamp, era: eras.get(path) else 0 }))
  )
}

// A document keeps its era through a save, which leaves its path, and through a move, which leaves
// its stamp. Any other has appeared `now`.
fn add_sightings(edit fits: Map<Text, Sighting>, documents: Map<Text, Stamp>, now: Int) {
  by_stamp = Map.of_pairs(fits.map((_, each) => (each.stamp, each.era)))
  for path, stamp in documents {
    era = if fits.get(path) is some(before) and not before.has_left {
      before.era
    } else {
      by_stamp.get(stamp) else now
    }

    fits[path] = Sighting { stamp, era }
  }
}

fn Namesakes.note_departures(edit self, tree: Tree, look: Look) {
  before = replace(edit @absent_since, Map())
  last_loss = @seen.lost_in.values().max()
  for _, edit fits in @seen.by_ending {
    for path, edit each in fits {
      if each.has_left or tree.stamp_of(path) is not none { continue }
      since = before.get(path) else look.ended
      each.has_left = look.has_waited(since, @quiet)
      if not each.has_left { @absent_since[path] = since }
    }

    // One that was there before a loss mustn't pass for a newcomer if it returns.
    fits.retain((_, each) => not each.has_left or (last_loss is some(era) and each.era < era))
  }
}
