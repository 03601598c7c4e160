// Wraps words into lines. A line may break between two words, and also inside one of Chinese or
// Japanese, which have no spaces.
import unicode { display_width }
import ./characters { cannot_begin_line, ends_in, has_width, is_visible, is_wide_stop }
import ./words { Word }

// Text is measured in columns, so a wide character, as in Chinese, counts as two.
pub const line_width = 32

pub spec fn are_visible(lines: [Text]) -> Bool {
  every line in lines { is_visible(line) }
}

// Adds words after those in `lines`, with as much on each line as fits.
pub fn wrap(take lines: List<Text>, words: [Word]) -> List<Text> {
  claim are_visible(result)

  for Piece { text, begins_word } in pieces_of(words) {
    // A stop may be on the line before the quote that closes it.
    space = if begins_word { space_after(lines.last_items(2).join("")) } else { "" }
    if edit lines.last() is some(last) and display_width("{last}{space}{text}") <= line_width {
      last.add("{space}{text}")
    } else if not begins_word and display_width(text) > line_width and lines.pop() is some(last) {
      lines.append(cut_to_width(last + text))
    } else {
      lines.append(cut_to_width(text))
    }
  }

  // Some invisible characters have a width, so a run of them can fill a line.
  lines.retain(line => is_visible(line))
  lines
}

fn space_after(text: Str) -> Text {
  if ends_in(text, is_wide_stop) { "" } else { " " }
}

// Cuts a word that's wider than a line, such as a link, between the characters that a person sees.
fn cut_to_width(word: Str) -> List<Text> {
  var pieces = List<Text>(), piece = ""
  for character in unicode.graphemes(word) {
    if not piece.is_empty() and display_width(piece + character) > line_width {
      pieces.push(replace(edit piece, ""))
    }

    piece.add(character)
  }

  pieces.push(piece)
  pieces
}

// Text that a line doesn't break inside, unless it's wider than one.
data Piece { text: Text, begins_word: Bool }

fn pieces_of(words: [Word]) -> List<Piece> {
  var pieces = List<Piece>()
  for word in words {
    parts = match word {
      :single(text) => cut_at_breaks(text)
      :joined(_) => List.filled(1, word.text())
    }

    for at, text in parts {
      if at == 0 and edit pieces.last() is some(last) and clings(last.text, text) {
        closed = "{last.text}{space_after(last.text)}{text}"
        if display_width(closed) <= line_width {
          last.text = closed
          continue
        }
      }

      pieces.push(Piece { text, begins_word: at == 0 })
    }
  }

  pieces
}

// Whether a line mustn't break between these, even if there's a space there.
pub fn clings(before: Str, after: Str) -> Bool {
  last = before.chars.filter(has_width).last() else return false
  next = after.chars.first_where(has_width) else return false
  cannot_begin_line(next) and (is_chinese_or_japanese(last) or is_chinese_or_japanese(next))
}

// Cuts a word at each place where a line may break. Whatever has no width stays with the character
// before it.
fn cut_at_breaks(word: Str) -> List<Text> {
  seen = unicode.graphemes(word).filter_map(character => character.chars.first_where(has_width))
  var pieces = List<Text>(), piece = "", at = 0
  for character in unicode.graphemes(word) {
    if character.chars.any(has_width) {
      if at > 0
          and (allows_break(seen, at - 1) or allows_break(seen, at))
          and not cannot_begin_line(seen[at]) {
        pieces.push(replace(edit piece, ""))
      }

      at += 1
    }

    piece.add(character)
  }

  pieces.push(piece)
  pieces
}

fn allows_break(seen: [Char], at: Int) -> Bool {
  is_chinese_or_japanese(seen[at])
    and not (0 < at < seen.size - 1 and is_inside_number(seen[at - 1], seen[at], seen[at + 1]))
}

// Their punctuation counts, but full-width digits, letters and hyphens don't.
fn is_chinese_or_japanese(c: Char) -> Bool {
  unicode.script(c) is :han | :hiragana | :katakana | :bopomofo
    or c is '\u{3001}'..='\u{30ff}' | '\u{ff5f}'..='\u{ff9f}'
    or "，！？：；．（）［］\u{ff5b}\u{ff5d}".chars.has(c)
}

// Such as the colon of 9：30. A comma between narrow digits parts two numbers, as in a list.
fn is_inside_number(before: Char, c: Char, after: Char) -> Bool {
  unicode.is_digit(before)
    and unicode.is_digit(after)
    and (c is '．' | '：' | 'ー' | '〜' or (c == '，' and unicode.char_width(after) == 2))
}
