import ./comparison { compare }
import ./money { Money }
import ./reading_helpers { described }
import ./sample { sample_plan }
import ./timesheet { read_timesheet }

// Each worker's current pay and gain, for five days of 10 hours under two spellings.
fn week_under(first: Str, second: Str) -> List<(Money, Money)> {
  lines = List.filled_by(
    5,
    day => "{if day < 3 { first } else { second }},2027-04-0{5 + day},07:00,17:00,20",
  )
  plan = sample_plan()
  workers = read_timesheet(lines.join("\n"), none).workers
  compare(plan.rules(:current), plan.rules(:proposed), workers).outcomes
    .map(it => (it.current, it.difference))
}

test "a worker whose name is spelled in two ways keeps their overtime" {
  (first, second) = each(
    ("Mehmet Yılmaz", "MEHMET YILMAZ"),
    ("İpek Demir", "İPEK DEMİR"),
    ("Jan van 't Hof", "Jan van ‘t Hof"),
    ("J. Silva", "J.Silva"),
    (`"Silva, Ana"`, `"Silva,Ana"`),
    ("山田 太郎", "山田太郎"),
  )
  expect week_under(first, second) == [(1100.00, 20.00)]
}

test "names that look the same are one worker, whose hours count toward one overtime" {
  name = each("Ana  O'Neil", "Ana\u{a0}O'Neil", "Ana O'Neil\u{200b}", "Ana O’Neil")
  expect described("Ana O'Neil,2027-03-29,6:00,7:00,20\n{name},2027-03-30,6:00,7:00,20")
    == ["Ana O'Neil Mon 29 Mar 06:00–07:00 60 20.00", "Ana O'Neil Tue 30 Mar 06:00–07:00 60 20.00"]
}

test "a space between letters, or an accent, makes two workers" {
  (first, second) = each(("Li Na", "Lina"), ("José", "Jose"))
  expect week_under(first, second) == [(600.00, 0.00), (400.00, 0.00)]
}

type GlyphKind = alphabetic | punctuation | chinese_or_japanese

// Each row is one character of a name, with all the ways to write it.
table Glyph  | kind: GlyphKind      | spellings: Str {
  i          | :alphabetic          | "i/I/ı/İ/I\u{307}/i\u{307}"
  i_acute    | :alphabetic          | "í/Í/i\u{301}/ı\u{301}"
  z          | :alphabetic          | "z/Z/z\u{200b}"
  z_dot      | :alphabetic          | "ż/Ż/z\u{307}"
  sigma      | :alphabetic          | "σ/Σ/ς"
  hangul     | :alphabetic          | "김"
  seven      | :alphabetic          | "7"
  apostrophe | :punctuation         | "'/’/‘/‛/ʼ/ʻ"
  stop       | :punctuation         | "."
  hyphen     | :punctuation         | "-"
  bracket    | :punctuation         | "("
  middle_dot | :punctuation         | "・"
  han        | :chinese_or_japanese | "山"
  rare_han   | :chinese_or_japanese | "𠮷/𠮷\u{e0100}"
  repeater   | :chinese_or_japanese | "々"
  hiragana   | :chinese_or_japanese | "が/か\u{3099}"
  katakana   | :chinese_or_japanese | "カ"
  long_vowel | :chinese_or_japanese | "ー"
  half_width | :chinese_or_japanese | "ﾞ"
}

const gaps: List<Text> = ["", " ", "\u{3000}", " \u{200b}\u{a0}"]

fn is_space_ignored(before: Glyph, after: Glyph) -> Bool {
  match (before.kind, after.kind) {
    (:punctuation, _) | (_, :punctuation) | (:chinese_or_japanese, :chinese_or_japanese) => true
    else => false
  }
}

fn written(before: Glyph, gap: Str, after: Glyph) -> List<Text> {
  ends = after.spellings.split('/').list()
  before.spellings.split('/').list().flat_map(start => ends.map(end => "{start}{gap}{end}"))
}

test "names are one worker exactly when they have the same characters and the same words" {
  var key_of = Map<(Glyph, Bool, Glyph), Text>()
  for before in Glyph.all {
    for after in Glyph.all {
      for gap in gaps {
        is_parted = not gap.is_empty() and not is_space_ignored(before, after)
        for name in written(before, gap, after) {
          key = name_key(name)
          expect key_of.get_or_insert((before, is_parted, after), key) == key
        }
      }
    }
  }

  expect Set.of(key_of.values()).size == key_of.size
}

test "no letter of any alphabet makes another worker by its case" {
  for code in 0..0x20000 {
    char = Char.of(code) else continue
    if not unicode.is_upper(char) and not unicode.is_lower(char) { continue }
    name = "a{char}"
    expect [unicode.upper(name), unicode.lower(name)].all(it => name_key(it) == name_key(name))
  }
}

fn keeps_rate(worker: Str, left_out: Str) -> Bool {
  text = "{worker},2027-04-05,8:00,9:00,20\n{left_out}\n{worker},2027-04-07,8:00,9:00"
  read_timesheet(text, none).shift_count() == 2
}

test "a left-out line names a worker in any spelling, whatever cells are beside the name" {
  for before in Glyph.all {
    for after in Glyph.all {
      names = gaps[..if is_space_ignored(before, after) { 2 } else { 1 }].flat_map(
        gap => written(before, gap, after)
      )
      for name in [names[0], names[names.size - 1]] {
        for line in ["{name},x", "製造\t{name}\t夜勤", "製造 {name} 夜勤", "Press;{name}"] {
          expect not keeps_rate(names[names.size / 2], line)
        }
      }
    }
  }
}

test "a left-out line doesn't name a worker whose name is only a part of a word in it" {
  (worker, other) =
    each(("王伟", "王伟明"), ("林 明", "小林 明"), ("Lina", "Li Na"), ("Li Na", "Lina"))
  expect keeps_rate(worker, "{other},2027-04-06,eight,9:00,25")
}
