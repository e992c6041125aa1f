// Tells when two spellings are one worker's name, and when a line names a worker.
import unicode

// Names have the same key if they differ only in case, or in what can't be told apart on the page.
pub fn name_key(name: Str) -> Text {
  var seen = ""
  for char in name.chars {
    if not unicode.is_default_ignorable(char) {
      seen.push_char(if char == '’' { '\'' } else { char })
    }
  }

  unicode.name_key(unicode.words(seen).join(" "))
}

type CharKind = letter | digit | other

// Puts one space around each run of letters or of digits, so that "ana" is found in "ana2027", but
// not in "anabel".
pub fn spaced_words(text: Str) -> Text {
  var words = " ", last = CharKind.other
  for char in text.chars {
    kind: CharKind = if char.is_digit() {
      :digit
    } else if unicode.is_letter(char) {
      :letter
    } else {
      :other
    }

    if kind != last and last != :other { words.add(" ") }
    if kind != :other { words.push_char(char) }
    last = kind
  }

  if last == :other { words } else { "{words} " }
}

expect spaced_words("ana2027-03-30, o'neil") == " ana 2027 03 30 o neil "
