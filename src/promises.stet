// The terms in which the tracker claims that no session is lost on its way to a document's
// standing.
part of tracker

// What a session lets one of its documents be called: never free, and only available if it's a
// leftover.
spec fn Pairing.allows(self, standing: Standing) -> Bool {
  standing is not :free and (standing is not :leftover(_) or @phase is :leftover)
}

// Whether the session may be another document's instead, with neither of them being renamed.
spec fn Pairing.has_rival(self, path: Text, documents: Map<Text, Document>) -> Bool {
  documents.get(path)?.file.moved_to is none and any other in @files.documents {
    other != path and documents.get(other)?.file.moved_to is none
  }
}

spec fn Pairing.is_shown_by(
  self,
  evidence: Evidence,
  path: Text,
  documents: Map<Text, Document>,
) -> Bool {
  evidence.phase == @phase and (evidence.fits.size > 1 or not @has_rival(path, documents))
}

// This companion has a session, with every document that its name fits.
spec fn is_paired(pairings: Map<Text, Pairing>, path: Text, companion: Companion) -> Bool {
  pairings.get(path) is some(pairing)
    and every document in companion.fits { pairing.files.documents.has(document) }
}

spec fn pairs_folder(pairings: Map<Text, Pairing>, folder: Text, listing: Listing) -> Bool {
  every name, companion in listing.companions {
    is_paired(pairings, names.join(folder, name), companion)
  }
}

spec fn pairs_all(pairings: Map<Text, Pairing>, tree: Tree) -> Bool {
  every folder, listing in tree.folders { pairs_folder(pairings, folder, listing) }
}

spec fn has_session(
  pairings: Map<Text, Pairing>,
  companion: Text,
  fits: [Text],
  tree: Tree,
) -> Bool {
  pairings.get(companion) is some(pairing) and every path in fits {
    pairing.files.documents.has(path) or tree.stamp_of(path) is none
  }
}

// Whether the session has this document, or else the one that it has been renamed to.
spec fn Pairing.follows(self, path: Text, events: [Event], tree: Tree) -> Bool {
  @files.documents.has(path)
    or (tree.stamp_of(path) is none and any event in events {
      event is :renamed(from, to)
        and from == path
        and @files.documents.has(to)
        and tree.stamp_of(to) is not none
    })
}

spec fn follows_all(
  before: Map<Text, Pairing>,
  after: Map<Text, Pairing>,
  events: [Event],
  tree: Tree,
) -> Bool {
  (every companion, _ in after { before.has(companion) }) and every companion, pairing in before {
    after.get(companion) is some(now)
      and (now.session, now.phase) == (pairing.session, pairing.phase)
      and every path in pairing.files.documents { now.follows(path, events, tree) }
  }
}

// Whether its companion, if it's missing now, can have been for the whole quiet time.
spec fn Pairing.may_close(self, look: Look, quiet: Duration) -> Bool {
  look.began - look.ended >= quiet
    or (@session.missing_since is some(since) and look.began - since >= quiet)
}

// No session has gone, lost a document or come any nearer to closing.
spec fn only_adds(before: Map<Text, Pairing>, after: Map<Text, Pairing>) -> Bool {
  every companion, pairing in before {
    after.get(companion) is some(now)
      and (now.session.missing_since is none
        or now.session.missing_since == pairing.session.missing_since)
      and every path in pairing.files.documents { now.files.documents.has(path) }
  }
}

// Every session is as it was, with the same documents.
spec fn keeps_sessions(before: Map<Text, Pairing>, after: Map<Text, Pairing>) -> Bool {
  (every companion, _ in after { before.has(companion) }) and every companion, pairing in before {
    after.get(companion) is some(now)
      and (now.session, now.phase) == (pairing.session, pairing.phase)
      and now.files.documents == pairing.files.documents
  }
}

// Whether its session has taken in this look. It's missing exactly if the tree lacks its companion,
// and a leftover exactly if that's there and has been idle for long enough.
spec fn Pairing.is_up_to_date(
  self,
  companion: Text,
  tree: Tree,
  look: Look,
  patience: Patience,
) -> Bool {
  is_there = tree.companion_at(companion) is not none
  idle = look.began - @session.active_at
  is_abandoned = idle >= patience.stale or (@session.keeps_files_open and idle >= patience.crash)
  (@session.missing_since is none) == is_there
    and (@phase is :leftover) == (is_there and is_abandoned)
}

// Only a document that the tree lacks is taken to be moving.
spec fn moves_fit(documents: Map<Text, Document>, tree: Tree) -> Bool {
  every path, document in documents {
    document.file.moved_to is none or tree.stamp_of(path) is none
  }
}
