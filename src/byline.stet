// Whose name a session is in, from one look to the next.
import ./session { Look }

pub type Reading = named(Text) | nameless | leased | unreadable

pub type Byline {
  pub readonly name: Text?,
  pub readonly is_read: Bool = false,  // If not, the companion has to be read, changed or not.
  blank_since: MonotonicTime? = none,  // The companion hasn't given a name since then.
}

pub fn Byline.new(take name: Text? = none) -> Byline { Byline { name } }

pub fn Byline.is_blank(self) -> Bool { @blank_since is not none }

// `may_be_saving` is false for a leftover, whose companion is only emptied by someone opening it.
pub fn Byline.take_in(edit self, reading: Reading, may_be_saving: Bool, look: Look) {
  @is_read = reading is not :leased | :unreadable
  if reading is :named(name) {
    (@name, @blank_since) = (name, none)
  } else if may_be_saving {
    @blank_since = @blank_since else look.ended
  } else {
    @name = none
  }
}

// A save can make the companion afresh, and it starts empty. So a name outlasts that for a while.
pub fn Byline.expire(edit self, look: Look, quiet: Duration) {
  if @blank_since is some(since) and look.has_waited(since, quiet) { @name = none }
}
