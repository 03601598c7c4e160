import ./notices { Body, Title }
import ./text/passages { passages_of }
import ./text/sentences { sentences_of }

test "a short notice is one slide, of at least five seconds" {
  expect split(" Bins ", "Out  tonight.")
    == [Slide { title: "Bins", lines: ["Out tonight."], seconds: 5 }]
}

test "reading time counts the title, and rounds up" {
  expect split("t".repeat(30), "a".repeat(30))[0].seconds == 6
  expect split("t".repeat(31), "a".repeat(30))[0].seconds == 7
  expect split("t".repeat(40), "a".repeat(128))[0].seconds == 14
}

test "a sentence moves to the next slide whole" {
  body = "The water will be off on floors 3 and 4 while we replace a valve. It's off from 9 a.m. to noon on Tuesday, so please fill a jug before then."
  expect paginate(body) == [
    ["The water will be off on floors", "3 and 4 while we replace a", "valve."],
    ["It's off from 9 a.m. to noon on", "Tuesday, so please fill a jug", "before then."],
  ]
}

test "an abbreviation before a name doesn't end a sentence" {
  expect sentences_of("Call Mr. Diaz in Apt. B. He has the key.").map(words => words.size) == [6, 4]
}

test "finding sentences adds no space to a link, or to Chinese" {
  expect paginate("See a.example/?Floor=3") == [["See a.example/?Floor=3"]]
  expect paginate("停水。「注意！」谢谢") == [["停水。「注意！」谢谢"]]
}

test "a line break is kept, and a blank line isn't" {
  expect paginate("Mon: paper\r\n\r\nTue: glass") == [["Mon: paper", "Tue: glass"]]
}

test "text without spaces is cut between whole characters" {
  expect paginate("水".repeat(17)) == [["水".repeat(16), "水"]]
  expect paginate("e\u{301}".repeat(33)) == [["e\u{301}".repeat(32), "e\u{301}"]]
}

fn without_spaces(text: Str) -> Text { unicode.words(text).join("") }

// A character with no width can't be seen by itself, but a word that has one keeps it. An invisible
// one that has a width may be left out with its line, along with any marks on it.
fn what_is_seen(text: Str) -> Text {
  var kept = "", is_blank = false
  for c in text.chars {
    if c.is_space() or unicode.char_width(c) > 0 {
      is_blank = not c.is_space() and not has_ink("{c}")
    }

    if not is_blank { kept.push_char(c) }
  }

  unicode.words(kept).filter(word => display_width(word) > 0).join("")
}

fn has_ink(text: Str) -> Bool {
  text.chars.any(c => {
    is_blank = c.is_space() or c == '\u{2800}' or unicode.is_default_ignorable(c)
    not is_blank and unicode.char_width(c) > 0
  })
}

fn check_slides(title: VisibleTitle, body: VisibleBody) {
  slides = split(title, body)
  expect not slides.is_empty()
  for slide in slides {
    expect 1 <= slide.lines.size <= 4
    expect slide.lines.all(line => 1 <= display_width(line) <= 32)
  }

  shown = slides.flat_map(slide => slide.lines).join(" ")
  expect what_is_seen(shown) == what_is_seen(body.trim_prefix("\u{feff}"))
}

test "a byte order mark, as at the start of a pasted file, isn't part of the text" {
  expect paginate("\u{feff}a") == [["a"]]
}

type Length = Int where 1 <= it <= 70
type Fragment = word(Length) | wide(Length) | stop | line_break | emoji | unseen | wide_stop

test "slides hold all of the text, in order, and fit the screen" (pieces: List<Fragment>) {
  var text = "A"
  for at, piece in pieces {
    text.add(match piece {
      :word(length) => " W{at}{"x".repeat(length)}"
      :wide(length) => "水".repeat(length)
      :stop => "."
      :line_break => "\n"
      :emoji => "👩‍🔧"
      :wide_stop => "。\u{200b}"
      :unseen => " \u{200b} "
    })
  }

  check_slides("Title", text.first_bytes(2_000))
}

test "any title and body that are accepted can be split" (title: VisibleTitle, body: VisibleBody) {
  check_slides(title, body)
}

test "one character that is wider than a line is refused" {
  // Each of these joins the letter before it, and takes up room.
  expect Body.of("ก{"ำ".repeat(600)}") is none
  expect Body.of("\u{1100}".repeat(600)) is none
}

// `split` would panic on a body that's accepted and has no words.
test "a character that makes a body acceptable is never taken for a space" {
  set_time_limit(120s)
  for code in 0..=0xffff {
    if Char.of(u32(code)) is some(c)
        and VisibleBody.of(Body.of("{c}") else continue) is some(body) {
      expect split("T", body).size == 1
    }
  }
}

test "a sentence isn't split because of a quotation, a time or the script that it's in" {
  (first, second) = each(
    (
      `The sign on the east elevator now says "Out of order until further notice."`,
      "Do not use the stairs by the loading dock while the crew is there.",
    ),
    (
      "We will be testing the alarms in the whole building next week, all day.",
      "Please leave by 9 a.m. Tuesday and stay out until the all clear.",
    ),
    (
      "El agua estará cortada en los pisos 3 y 4 mientras cambiamos una válvula.",
      "¡No beba el agua del grifo hasta el martes por la tarde!",
    ),
    (
      "سيتم قطع المياه في الطابقين الثالث والرابع أثناء استبدال الصمام يوم الثلاثاء.",
      "لا تشرب ماء الصنبور حتى مساء يوم الأربعاء القادم من فضلك.",
    ),
  )
  expect paginate("{first} {second}").map(lines => lines.join(" ")) == [first, second]
}

test "a Chinese sentence moves to the next slide whole, though no space comes before it" {
  first =
    "因更换阀门，三楼和四楼将于本周二上午九点至中午十二点暂停供水，请各位住户提前做好储水准备。"
  second = "恢复供水后的二十四小时内，请不要直接饮用自来水。"
  expect paginate(first + second).map(lines => lines.join("")) == [first, second]
}

// The ways that people write a sentence. Its word is repeated to make it longer.
table Style | opens: Str | word: Str         | closes: Str {
  plain     | "The"      | " valve"          | ". "
  quoted    | "\"Keep"   | " out"            | ".\" "
  curly     | "“Keep"    | " out"            | "!” "
  bracketed | "(See"     | " below"          | ".) "
  timed     | "Out by"   | " 9 a.m. Tuesday" | ". "
  named     | "Ask"      | " Dr. Diaz"       | "? "
  spanish   | "¿Hay"     | " agua"           | "? "
  arabic    | "هل"       | " الماء"          | "؟ "
  hindi     | "आज"       | " पानी"           | "। "
  korean    | "오늘"     | " 단수"           | ". "
  chinese   | "今天"     | "停水"            | "。"
  japanese  | "「本日"   | "断水"            | "！」"
}

type Repeats = Int where 1 <= it <= 30
type Sentences = List<(Style, Repeats)> where it.size <= 8

test "a sentence that fits on one slide is never split, however it's written" (drawn: Sentences) {
  written = List.filled_by(drawn.size, at => {
    (style, repeats) = drawn[at]
    "{style.opens}{at}{style.word.repeat(repeats)}{style.closes}"
  })

  pages = paginate(written.join("")).map(lines => without_spaces(lines.join("")))
  expect pages.join("") == without_spaces(written.join(""))
  for sentence in written {
    if paginate(sentence).size == 1 {
      expect pages.any(page => page.contains(without_spaces(sentence)))
    }
  }
}

test "a line with only a zero-width space, as in text pasted from the web, is a blank line" {
  expect paginate("Mon: paper\n{"\u{200b}\n".repeat(7)}Tue: glass")
    == [["Mon: paper", "Tue: glass"]]
}

test "only controls, separators and the marks that override direction are refused" {
  set_time_limit(120s)
  for code in 0..=0xffff {
    c = Char.of(u32(code)) else continue
    is_refused = code is 0..=8 | 0xa..=0x1f | 0x7f..=0x9f | 0x2028..=0x202e | 0x2066..=0x2069
    expect (Title.of("a{c}b") is none) == is_refused
    expect (Body.of("a{c}b") is none) == (is_refused and c != '\n')
  }
}

test "a tab takes a column of a title, and a direction mark takes none" {
  expect Title.of("{"a".repeat(38)}\tb\u{200e}\u{200f}\u{61c}") is not none
  expect Title.of("{"a".repeat(39)}\tb") is none
}

table Mark      | text: Str {
  absent        | ""
  left_to_right | "\u{200e}"
  right_to_left | "\u{200f}"
  arabic_letter | "\u{61c}"
}

// What a word processor puts around a word.
data Pasting { before: Mark, after: Mark, has_tab: Bool }

fn without_marks(take text: Text) -> Text {
  for mark in Mark.all[1..] { text = text.replace(mark.text, "") }
  text
}

test "tabs and direction marks move no word, and each mark stays with its word" (
  drawn: Sentences,
  pastings: [Pasting; 5],
) {
  var plain = ""
  for (style, repeats) in drawn {
    plain.add("{style.opens}{style.word.repeat(repeats.ceil_div(4))}{style.closes}")
  }

  var pasted = "", marked_words = List<Text>()
  words = unicode.words("{plain} End")
  for at, word in words {
    Pasting { before, after, has_tab } = pastings[at % pastings.size]
    marked = "{before.text}{word}{after.text}"
    pasted.add(marked + if has_tab { "\t" } else { " " })
    if word.bytes.is_ascii() { marked_words.push(marked) }
  }

  body = Body.of(pasted) else panic("it's refused")
  pages = split("T", body).map(slide => slide.lines)
  expect pages.map(lines => lines.map(line => without_marks(line))) == paginate(words.join(" "))
  expect without_spaces(pages.flat_map(lines => lines).join("")) == without_spaces(pasted)
  expect marked_words.all(word => pages.any(lines => lines.any(line => line.contains(word))))
}

test "a no-break space keeps two words on one line, and is shown as a plain space" {
  space = each("\u{a0}", "\u{202f}", "\u{a0}\u{a0}", "\u{a0}\u{200f}\u{a0}")
  expect paginate("Please call the front desk 555{space}0100 today.")
    == [["Please call the front desk", "555 0100 today."]]
}

test "a no-break space joins nothing if there's a plain space beside it" {
  space = each("\u{a0} ", " \u{a0}")
  expect paginate("Please call the front desk 555{space}0100")
    == [["Please call the front desk 555", "0100"]]
}

test "joined words that are wider than a line break at their spaces" {
  expect paginate("Call {"a".repeat(15)}\u{a0}{"b".repeat(16)}")
    == [["Call", "{"a".repeat(15)} {"b".repeat(16)}"]]
  expect paginate("Call {"a".repeat(16)}\u{a0}{"b".repeat(16)}")
    == [["Call {"a".repeat(16)}", "b".repeat(16)]]
}

test "a no-break space joins words in Chinese, whose sentences have no space between them" {
  expect paginate("{"水".repeat(11)}。请拨555\u{a0}0100。\u{a0}谢谢")
    == [["{"水".repeat(11)}。", "请拨555 0100。 谢谢"]]
}

test "an abbreviation doesn't end a sentence when it's joined to the word before it" {
  expect sentences_of("Ask\u{a0}Dr. Diaz by 9\u{a0}a.m. Tuesday. He\u{a0}knows.").size == 2
}

type WordLength = Int where 0 <= it <= 12
data Phrase { words: List<(WordLength, Bool)> where 1 <= it.size <= 4, is_narrow: Bool }
type Phrases = List<Phrase> where 1 <= it.size <= 20

test "words that are joined share a line if they fit one, and otherwise break like any others" (
  phrases: Phrases,
) {
  var pasted = List<Text>(), only_fitting = List<Text>(), fitting = List<Text>()
  for at, Phrase { words, is_narrow } in phrases {
    plain = words
      .map(((length, has_stop)) => "W{at}{"x".repeat(length)}{if has_stop { "." } else { "" }}")
      .join(" ")
    joined = plain.replace(" ", if is_narrow { "\u{202f}" } else { "\u{a0}" })
    pasted.push(joined)
    only_fitting.push(if plain.size <= 32 { joined } else { plain })
    if plain.size <= 32 { fitting.push(plain) }
  }

  check_slides("Title", pasted.join(" "))
  pages = paginate(pasted.join(" "))
  expect pages == paginate(only_fitting.join(" "))
  expect pages.all(lines => lines.all(line => line.bytes.is_ascii()))
  expect fitting.all(phrase => pages.any(lines => lines.any(line => line.contains(phrase))))
}

test "a numbered step moves to the next slide with its number" {
  (one, two, three) = each(("1.", "2.", "3."), ("A.", "B.", "C."))
  steps = [
    "If you smell gas:",
    "{one} Open the windows.",
    "{two} Leave the flat.",
    "{three} Do not light the stove until the engineer has visited.",
  ]
  shown = split("Gas", steps.join("\n"))
  expect shown.map(slide => slide.seconds) == [6, 6] and shown[0].lines == steps[..3]
  expect shown[1].lines == ["{three} Do not light the stove until", "the engineer has visited."]
}

table Number  | text: Str {
  digit       | "3."
  digits      | "120."
  capital     | "B."
  small       | "b."
  accented    | "E\u{301}."
  arabic      | "٣."
  indented    | "\t 3."
  marked      | "\u{200f}3.\u{200f}"
  bracketed   | "3.)"
  ideographic | "3。"
}

table Spacing | text: Str {
  space       | " "
  tab         | "\t"
  no_break    | "\u{a0}"
  line_break  | "\n"
}

data Step { number: Number, spacing: Spacing, style: Style, repeats: Repeats, link: Length? }
type Steps = List<Step> where it.size <= 6

test "a step's number is on the slide where the step begins, and a step that fits isn't split" (
  steps: Steps,
) {
  var body = "Steps:\n", written = List<Text>(), openings = List<Text>()
  for at, Step { number, spacing, style, repeats, link } in steps {
    opening = "{number.text}{spacing.text}{if link is some(length) { "W{at}{"x".repeat(length)} " } else { "" }}"
    step = "{opening}{style.opens}{at}{style.word.repeat(repeats)}{style.closes}"
    body.add("{step}\n")
    written.push(step)
    openings.push(without_spaces(step).first_bytes(without_spaces(number.text).size + 4))
  }

  pages = paginate(body).map(lines => without_spaces(lines.join("")))
  expect pages.join("") == without_spaces(body)
  for at, step in written {
    whole = if paginate(step).size == 1 { without_spaces(step) } else { openings[at] }
    expect pages.any(page => page.contains(whole))
  }
}

test "a number or a letter that doesn't begin a line may still end a sentence" {
  text =
    each("Go to floor 3. Wait there.", "Hi. 3. Wait.", "12 W. Elm St.", "No. Wait.", "A... Wait.")
  expect passages_of(text).size == 2
}

test "a Chinese sentence with spaces around its numbers fills its lines, and fits on one slide" {
  body = "1 月 12 日上午九点至下午五点因管道维修全楼停水，请拨打 555-0100 联系物业管理处值班人员领取饮用水。"
  lines: List<Text> = [
    "1 月 12 日上午九点至下午五点因管",
    "道维修全楼停水，请拨打 555-0100",
    "联系物业管理处值班人员领取饮用",
    "水。",
  ]
  expect split("停水", body) == [Slide { title: "停水", lines, seconds: 9 }]
}

test "a phone number in Chinese isn't cut" {
  lines: List<Text> = ["如有问题请拨打物业管理处的电话", "555-0100。"]
  expect split("停水", lines.join("")) == [Slide { title: "停水", lines, seconds: 5 }]
}

// Some parts of a Chinese or Japanese sentence, none of which a line may break inside.
table Part    | text: Str    | has_wide_edges: Bool {
  han         | "水"         | true
  hiragana    | "の"         | true
  katakana    | "エ"         | true
  half_width  | "ｴ"          | true
  opening     | "「"         | true
  phone       | "555-0100"   | false
  word        | "Wi-Fi"      | false
  price       | "1,250.50"   | false
  time        | "9：30"      | false
  wide_number | "０３－１２" | false
  wide_price  | "１，０００" | false
}

const closings: List<Str> = ["", "，", "、", "：", "」", "）", "”，", "！」、", " ；"]

type Closing = Int where 0 <= it <= 8
type Parts = List<(Part, Closing?, Bool)> where it.size <= 80

test "a line of Chinese takes as much as fits, and breaks only between its parts" (parts: Parts) {
  var body = "水", lines: List<Text> = ["水"], has_wide_edge = true
  for (part, closing, is_spaced) in parts + [(Part.han, none, false)] {
    space = if is_spaced or not (has_wide_edge or part.has_wide_edges) { " " } else { "" }
    piece = "{part.text}{closings[closing else 0]}"
    has_wide_edge = part.has_wide_edges and closing is none
    body.add("{space}{piece}")
    last = lines.size - 1
    if display_width("{lines[last]}{space}{piece}") <= 32 {
      lines[last].add("{space}{piece}")
    } else {
      lines.push(piece)
    }
  }

  expect paginate(body) == lines.chunks(4).map(page => copy page)
}

test "a link that's wider than a line goes on from the Chinese before it" {
  expect paginate("请访问{"x".repeat(120)}。")
    == [["请访问{"x".repeat(26)}", "x".repeat(32), "x".repeat(32), "{"x".repeat(30)}。"]]
}

test "a closing mark begins a line only after a piece that leaves it no room, and adds no space" {
  expect paginate("{"x".repeat(30)}。」请看") == [["{"x".repeat(30)}。", "」请看"]]
  expect paginate("{"x".repeat(31)} 。") == [["x".repeat(31), "。"]]
  expect paginate("{"水".repeat(15)}。 」") == [["水".repeat(14), "水。」"]]
  expect paginate("{"水".repeat(16)}\u{200b}!") == [["水".repeat(15), "水\u{200b}!"]]
}

test "other scripts still break at their spaces alone" {
  expect paginate("{"a".repeat(28)} 단수입니다") == [["a".repeat(28), "단수입니다"]]
  expect paginate("{"a".repeat(28)} Wi-Fi") == [["a".repeat(28), "Wi-Fi"]]
  expect paginate("{"a".repeat(28)} bon !") == [["{"a".repeat(28)} bon", "!"]]
}

const blanks: List<Str> = [
  "\u{ad}",
  "\u{2800}",
  "\u{3164}",
  "\u{115f}",
  "\u{ffa0}",
  "\u{e0002}",
  "\u{2800} ",
]

type Blank = Int where 0 <= it <= 6
type Filling = Int where 1 <= it <= 150
type Padded = blanks(Blank, Filling) | word(Length) | stop | wide_stop | space | line_break | number

test "every line has something to read, and nothing to read is lost" (parts: List<Padded>) {
  var text = ""
  for part in parts {
    text.add(match part {
      :blanks(kind, count) => blanks[kind].repeat(count)
      :word(length) => "W".repeat(length)
      :stop => ". "
      :wide_stop => "水。"
      :space => " "
      :line_break => "\n"
      :number => "\n3."
    })
  }

  body = text.first_bytes(2_000)
  if not has_ink(body) or Body.of(body) is none { return }
  shown = split("T", body)
  expect shown.all(slide => not slide.lines.is_empty() and slide.lines.all(line => has_ink(line)))
  expect shown.flat_map(slide => slide.lines).join("").chars.filter(c => has_ink("{c}"))
    == body.chars.filter(c => has_ink("{c}"))
}

test "invisible characters among other text stay as they are, and don't hide a step's number" {
  expect paginate("⠓⠊\u{2800}⠁ \u{3164} co\u{ad}op") == [["⠓⠊\u{2800}⠁ \u{3164} co\u{ad}op"]]
  expect passages_of("\u{2800} \u{3164}3. Wait.").size == 1
}

test "a number that has a line to itself moves to the next slide with the line after it" {
  expect split("T", "One\nTwo\nThree\n4.\nLeave the flat.") == [
    Slide { title: "T", lines: ["One", "Two", "Three"], seconds: 5 },
    Slide { title: "T", lines: ["4.", "Leave the flat."], seconds: 5 },
  ]
}

test "a line may end in an opening mark" {
  lines: List<Text> = ["{"水".repeat(15)}「", "注意」"]
  expect split("T", lines.join("")) == [Slide { title: "T", lines, seconds: 5 }]
}

test "a no-break space may break in a Chinese run that's wider than a line" {
  lines: List<Text> = ["{"水".repeat(14)}555", "0100"]
  expect split("T", lines.join("\u{a0}")) == [Slide { title: "T", lines, seconds: 5 }]
}
