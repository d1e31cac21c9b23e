// What office programs write in their companions.

pub fn counted(at: Size, units: [u16]) -> List<u8> {
  var bytes = List.filled(at, u8(0xd8))
  bytes.put_le16(u16(units.size))
  for unit in units { bytes.put_le16(unit) }
  bytes
}

pub fn in_word(name: Str) -> List<u8> {
  var bytes = counted(54, name.to_utf16())
  bytes.grow_to(162, 0)
  bytes
}

pub fn in_excel(name: Str) -> List<u8> {
  var bytes = counted(55, name.to_utf16())
  bytes.grow_to(165, ' ')
  bytes
}

pub fn in_libreoffice(name: Str) -> List<u8> {
  escaped = name.replace(`\`, `\\`).replace(",", `\,`).replace(";", `\;`)
  "{escaped},,pc7,08.01.2027 09:00,x;".into_bytes()
}
