// Sample sentences and checks, which the tests of a notice's text share.
import unicode { display_width }
import ../notices { VisibleBody, VisibleTitle }
import ../slides { split }

pub fn without_spaces(text: Str) -> Text { unicode.words(text).join("") }

// A character with no width can't be seen by itself, but a word that has one keeps it. An invisible
// one that has a width may be left out with its line, along with any marks on it.
fn what_is_seen(text: Str) -> Text {
  var kept = "", is_blank = false
  for c in text.chars {
    if c.is_space() or unicode.char_width(c) > 0 {
      is_blank = not c.is_space() and not has_ink("{c}")
    }

    if not is_blank { kept.push_char(c) }
  }

  unicode.words(kept).filter(word => display_width(word) > 0).join("")
}

pub fn has_ink(text: Str) -> Bool {
  text.chars.any(c => {
    is_blank = c.is_space() or c == '\u{2800}' or unicode.is_default_ignorable(c)
    not is_blank and unicode.char_width(c) > 0
  })
}

pub fn check_slides(title: VisibleTitle, body: VisibleBody) {
  slides = split(title, body)
  expect not slides.is_empty()
  for slide in slides {
    expect 1 <= slide.lines.size <= 4
    expect slide.lines.all(line => 1 <= display_width(line) <= 32)
  }

  shown = slides.flat_map(slide => slide.lines).join(" ")
  expect what_is_seen(shown) == what_is_seen(body.trim_prefix("\u{feff}"))
}

// The ways that people write a sentence. Its word is repeated to make it longer.
pub table Style | opens: Str | word: Str         | closes: Str {
  plain         | "The"      | " valve"          | ". "
  quoted        | "\"Keep"   | " out"            | ".\" "
  curly         | "“Keep"    | " out"            | "!” "
  bracketed     | "(See"     | " below"          | ".) "
  timed         | "Out by"   | " 9 a.m. Tuesday" | ". "
  named         | "Ask"      | " Dr. Diaz"       | "? "
  spanish       | "¿Hay"     | " agua"           | "? "
  arabic        | "هل"       | " الماء"          | "؟ "
  hindi         | "आज"       | " पानी"           | "। "
  korean        | "오늘"     | " 단수"           | ". "
  chinese       | "今天"     | "停水"            | "。"
  japanese      | "「本日"   | "断水"            | "！」"
}

pub type Repeats = Int where 1 <= it <= 30
pub type Sentences = List<(Style, Repeats)> where it.size <= 8
pub type Length = Int where 1 <= it <= 70
