// Where a line may break in Chinese and Japanese, which have no spaces between their words.
import unicode
import ./characters { cannot_begin_line, has_width }

// Their punctuation counts, but full-width digits, letters and hyphens don't.
fn is_chinese_or_japanese(c: Char) -> Bool {
  unicode.script(c) is :han | :hiragana | :katakana | :bopomofo
    or c is '\u{3001}'..='\u{30ff}' | '\u{ff5f}'..='\u{ff9f}'
    or "，！？：；．（）［］\u{ff5b}\u{ff5d}".chars.has(c)
}

// Such as the colon of 9：30. A comma between narrow digits parts two numbers, as in a list.
fn is_inside_number(before: Char, c: Char, after: Char) -> Bool {
  unicode.is_digit(before)
    and unicode.is_digit(after)
    and (c is '．' | '：' | 'ー' | '〜' or (c == '，' and unicode.char_width(after) == 2))
}

fn allows_break(seen: [Char], at: Int) -> Bool {
  is_chinese_or_japanese(seen[at])
    and not (0 < at < seen.size - 1 and is_inside_number(seen[at - 1], seen[at], seen[at + 1]))
}

// Cuts a word at each place where a line may break. Whatever has no width stays with the character
// before it.
pub fn cut(word: Str) -> List<Text> {
  seen = unicode.graphemes(word).filter_map(character => character.chars.first_where(has_width))
  var pieces = List<Text>(), piece = "", at = 0
  for character in unicode.graphemes(word) {
    if character.chars.any(has_width) {
      if at > 0
          and (allows_break(seen, at - 1) or allows_break(seen, at))
          and not cannot_begin_line(seen[at]) {
        pieces.push(replace(edit piece, ""))
      }

      at += 1
    }

    piece.add(character)
  }

  pieces.push(piece)
  pieces
}

// Whether a line mustn't break between these, even if there's a space there.
pub fn clings(before: Str, after: Str) -> Bool {
  last = before.chars.filter(has_width).last() else return false
  next = after.chars.first_where(has_width) else return false
  cannot_begin_line(next) and (is_chinese_or_japanese(last) or is_chinese_or_japanese(next))
}
