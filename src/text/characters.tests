// Which characters are refused, and what becomes of tabs, direction marks and invisible ones.
import ../notices { Body, Title, VisibleBody }
import ../slides { split }
import ./pages { paginate }
import ./passages { passages_of }
import ./prose { Length, Sentences, has_ink, without_spaces }

test "only controls, separators and the marks that override direction are refused" {
  set_time_limit(120s)
  for code in 0..=0xffff {
    c = Char.of(u32(code)) else continue
    is_refused = code is 0..=8 | 0xa..=0x1f | 0x7f..=0x9f | 0x2028..=0x202e | 0x2066..=0x2069
    expect (Title.of("a{c}b") is none) == is_refused
    expect (Body.of("a{c}b") is none) == (is_refused and c != '\n')
  }
}

test "one character that is wider than a line is refused" {
  // Each of these joins the letter before it, and takes up room.
  expect Body.of("ก{"ำ".repeat(600)}") is none
  expect Body.of("\u{1100}".repeat(600)) is none
}

test "a tab takes a column of a title, and a direction mark takes none" {
  expect Title.of("{"a".repeat(38)}\tb\u{200e}\u{200f}\u{61c}") is not none
  expect Title.of("{"a".repeat(39)}\tb") is none
}

table Mark      | text: Str {
  absent        | ""
  left_to_right | "\u{200e}"
  right_to_left | "\u{200f}"
  arabic_letter | "\u{61c}"
}

// What a word processor puts around a word.
data Pasting { before: Mark, after: Mark, has_tab: Bool }

fn without_marks(take text: Text) -> Text {
  for mark in Mark.all[1..] { text = text.replace(mark.text, "") }
  text
}

test "tabs and direction marks move no word, and each mark stays with its word" (
  drawn: Sentences,
  pastings: [Pasting; 5],
) {
  var plain = ""
  for (style, repeats) in drawn {
    plain.add("{style.opens}{style.word.repeat(repeats.ceil_div(4))}{style.closes}")
  }

  var pasted = "", marked_words = List<Text>()
  words = unicode.words("{plain} End")
  for at, word in words {
    Pasting { before, after, has_tab } = pastings[at % pastings.size]
    marked = "{before.text}{word}{after.text}"
    pasted.add(marked + if has_tab { "\t" } else { " " })
    if word.bytes.is_ascii() { marked_words.push(marked) }
  }

  body = Body.of(pasted) else panic("it's refused")
  pages = split("T", body).map(slide => slide.lines)
  expect pages.map(lines => lines.map(line => without_marks(line))) == paginate(words.join(" "))
  expect without_spaces(pages.flat_map(lines => lines).join("")) == without_spaces(pasted)
  expect marked_words.all(word => pages.any(lines => lines.any(line => line.contains(word))))
}

test "a byte order mark, as at the start of a pasted file, isn't part of the text" {
  expect paginate("\u{feff}a") == [["a"]]
}

test "a line with only a zero-width space, as in text pasted from the web, is a blank line" {
  expect paginate("Mon: paper\n{"\u{200b}\n".repeat(7)}Tue: glass")
    == [["Mon: paper", "Tue: glass"]]
}

// `split` would panic on a body that's accepted and has no words.
test "a character that makes a body acceptable is never taken for a space" {
  set_time_limit(120s)
  for code in 0..=0xffff {
    if Char.of(u32(code)) is some(c)
        and VisibleBody.of(Body.of("{c}") else continue) is some(body) {
      expect split("T", body).size == 1
    }
  }
}

const blanks: List<Str> = [
  "\u{ad}",
  "\u{2800}",
  "\u{3164}",
  "\u{115f}",
  "\u{ffa0}",
  "\u{e0002}",
  "\u{2800} ",
]

type Blank = Int where 0 <= it <= 6
type Filling = Int where 1 <= it <= 150
type Padded = blanks(Blank, Filling) | word(Length) | stop | wide_stop | space | line_break | number

test "every line has something to read, and nothing to read is lost" (parts: List<Padded>) {
  var text = ""
  for part in parts {
    text.add(match part {
      :blanks(kind, count) => blanks[kind].repeat(count)
      :word(length) => "W".repeat(length)
      :stop => ". "
      :wide_stop => "水。"
      :space => " "
      :line_break => "\n"
      :number => "\n3."
    })
  }

  body = text.first_bytes(2_000)
  if not has_ink(body) or Body.of(body) is none { return }
  shown = split("T", body)
  expect shown.all(slide => not slide.lines.is_empty() and slide.lines.all(line => has_ink(line)))
  expect shown.flat_map(slide => slide.lines).join("").chars.filter(c => has_ink("{c}"))
    == body.chars.filter(c => has_ink("{c}"))
}

test "invisible characters among other text stay as they are, and don't hide a step's number" {
  expect paginate("⠓⠊\u{2800}⠁ \u{3164} co\u{ad}op") == [["⠓⠊\u{2800}⠁ \u{3164} co\u{ad}op"]]
  expect passages_of("\u{2800} \u{3164}3. Wait.").size == 1
}
