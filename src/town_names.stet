// Decides which names are one town, and in what order the towns come.
import unicode

const dot_above: Char = '\u{307}'

// Two names are one town if they have the same key. Case doesn't count, and accents do. Turkish
// pairs I with ı and İ with i, which `name_key` doesn't, so here all four are one letter.
pub fn matching_key(name: Str) -> Text {
  key = unicode.name_key(name)
  if not key.chars.any(char => char == 'ı' or char == dot_above) { return key }

  // In the key, İ is an i with a dot among its accents.
  var merged = "", is_on_i = false
  for char in unicode.nfd(key).chars {
    if unicode.is_letter(char) { is_on_i = char is 'i' | 'ı' }
    if is_on_i and char == dot_above { continue }
    merged.push_char(if char == 'ı' { 'i' } else { char })
  }

  unicode.nfc(merged)
}

// Towns are ordered by the code points of their names in lower case, so Åby comes after Orsk. This
// goes by the name as it's shown, and keeps ı and İ apart from i. Sorting by `matching_key` would
// move the towns that have them.
pub fn sorting_key(name: Str) -> Text { unicode.name_key(name) }
