// What a reader can see of a name.
import unicode

// Two names with the same appearance count as one, since they can't be told apart. It leaves out
// invisible characters, the spaces at either end, how words are spaced and how an accent was typed.
// It keeps case, which `unicode.name_key` wouldn't.
pub fn appearance(name: Str) -> Text {
  visible = Text.from_chars(name.char_list().filter(char => not unicode.is_default_ignorable(char)))
  unicode.words(unicode.nfc(visible)).join(" ")
}
