// Tells when two spellings are one worker's name, and when a line names a worker.
import unicode

// Names have the same key if they differ only in case, in what can't be told apart on the page, or
// in spaces that don't part words.
pub fn name_key(name: Str) -> Text {
  var key = "", last: Char? = none
  for word in unicode.words(folded(name)) {
    for (at, char) in unicode.char_indices(word) {
      if at == 0 and last is some(before) and are_parted(before, char) { key.add(" ") }
      key.push_char(char)
      last = char
    }
  }

  key
}

const curled_apostrophes = "’‘‛ʼʻ"

// Turkish pairs i with İ and ı with I, so those four have to be one letter.
fn folded(text: Str) -> Text {
  var seen = ""
  for char in text.chars {
    if not unicode.is_default_ignorable(char) {
      seen.push_char(if char is 'ı' | 'İ' { 'i' } else { char })
    }
  }

  var plain = unicode.name_key(seen).replace("i\u{307}", "i")
  for curled in curled_apostrophes.chars { plain = plain.replace("{curled}", "'") }
  plain
}

// Whether a space between these two characters counts.
fn are_parted(before: Char, after: Char) -> Bool {
  if is_punctuation(before) or is_punctuation(after) { return false }
  not (is_chinese_or_japanese(before) and is_chinese_or_japanese(after))
}

fn is_punctuation(char: Char) -> Bool { unicode.category(char).label.starts_with("P") }

// Unicode gives no script to the marks that both kinds of kana use.
fn is_chinese_or_japanese(char: Char) -> Bool {
  unicode.script(char) is :han | :hiragana | :katakana | :bopomofo
    or char is 'ー' | 'ｰ' | 'ﾞ' | 'ﾟ' | '〆'
}

type CharKind = letter | digit | other

// The runs of letters and of digits in a name or a line, with only the spaces that count between
// them. `edges` has the places in `text` at which one begins or ends.
pub type Words { text: Text = "", edges: Set<Int> = Set.of([0]) }

pub fn words_in(line: Str) -> Words {
  var words = Words {}, last_kind = CharKind.other, last: Char? = none
  for char in folded(line).chars {
    kind: CharKind = if char.is_digit() {
      :digit
    } else if unicode.is_letter(char) {
      :letter
    } else {
      :other
    }

    if kind != :other {
      if kind != last_kind and last is some(before) {
        words.mark_edge()
        if are_parted(before, char) { words.text.add(" ") }
        words.mark_edge()
      }

      words.text.push_char(char)
      last = char
    }

    last_kind = kind
  }

  words.mark_edge()
  words
}

fn Words.mark_edge(edit self) { _ = @edges.add(@text.size) }

// A name has to be whole words, so "ana" is found in "ana2027", but not in "anabel".
pub fn Words.contains(self, name: Words) -> Bool {
  @text.contains(name.text)
    and @edges.any(
      start => @edges.has(start + name.text.size) and @text[start..].starts_with(name.text)
    )
}

expect words_in("Ana2027-03-30, O'Neil").text == "ana 2027 03 30 o neil"
