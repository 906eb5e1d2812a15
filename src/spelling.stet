// When two things that someone typed are the same to a reader.
import unicode

// Returns the same text for spellings that differ only in case, width or spacing. A Japanese
// keyboard has a wide and a narrow form of each digit, letter, kana and space.
pub fn as_read(typed: Str) -> Text {
  unicode.name_key(unicode.nfkc(typed).words().list().join(" "))
}
