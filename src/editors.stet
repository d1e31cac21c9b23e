// How companions give their editors' names. Anyone can write one, so nothing in it is relied on.
import io
import unicode
import ./leases

pub type Layout = word | excel | libreoffice

const bytes_to_read = 4096
const max_units = 52
const max_characters = 100

// A link is unreadable, and so is anything else that isn't a plain file.
pub type Contents = start(List<u8>) | leased | unreadable

pub fn read_start(top: io.Folder, companion: Str) -> Contents {
  var bytes = List.filled(bytes_to_read, u8(0))
  size = leases.open(top, companion).read_at(0, edit bytes) catch e {
    return if e.reason is :busy { :leased } else { :unreadable }
  }

  bytes.truncate(size)
  :start(bytes)
}

pub fn Layout.name_in(self, bytes: [u8]) -> Text? {
  field = try match self {
    :word => counted_text(bytes, 54)
    :excel => counted_text(bytes, 55)
    :libreoffice => libreoffice_field(bytes)
  }

  name = without_spaces(field)
  has_control = name.chars.any(c => unicode.category(c) is :control)
  if has_control or name.is_empty() or name.char_count() > max_characters { return none }
  copy name
}

fn without_spaces(text: Str) -> Str {
  unicode.trim_where(text, c => unicode.category(c) is :space_separator)
}

// Reads a count, and then that many units of UTF-16.
fn counted_text(bytes: [u8], at: Size) -> Text? {
  count = Int(try bytes.le16(at))
  if count > max_units { return none }
  encoded = try bytes.slice(at + 2, at + 2 + count * 2)
  units = encoded.chunks(2).filter_map(pair => pair.le16(0))

  // Decoding replaces half a surrogate pair, so that doesn't come back the same.
  text = Text.from_utf16(units)
  if text.to_utf16() == units { text } else { none }
}

// The first field is the person's full name, if they've given one, and the second is their login.
fn libreoffice_field(bytes: [u8]) -> Text? {
  fields = try split_fields(bytes)
  fields.first_items(2).first_where(field => not without_spaces(field).is_empty())
}

fn split_fields(bytes: [u8]) -> List<Text>? {
  var fields = List<Text>(), field = "", is_plain = false, at = 0
  while bytes.decode_char(at) is some((c, size)) {
    at += size
    if is_plain or c is not '\\' | ',' | ';' {
      field.push_char(c)
      is_plain = false
    } else if c == '\\' {
      is_plain = true
    } else {
      fields.push(replace(edit field, ""))
      if c == ';' { return fields }
    }
  }

  none
}
