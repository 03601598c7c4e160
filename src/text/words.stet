// Finds the words in a line of a notice's body.
import unicode { display_width }
import ./characters { cannot_begin_line, ends_in, is_wide_stop }

// Words that no-break spaces join count as one. Chinese and Japanese have no spaces, so a word of
// theirs runs to the end of its sentence.
pub type Word = single(Text) | joined(List<Text>)

// A no-break space is shown as a plain one.
pub fn Word.text(self) -> Text {
  match self {
    :single(text) => text
    :joined(parts) => parts.join(" ")
  }
}

pub fn Word.last_part(self) -> Str {
  match self {
    :single(text) => text
    :joined(parts) => parts[parts.size - 1]
  }
}

// Words are joined only if together they take no more than `max_width` columns.
pub fn words_of(paragraph: Str, max_width: Int) -> List<Word> {
  var found = List<Word>()
  for run in unicode.split_where(paragraph, c => c.is_space() and not is_no_break_space(c)) {
    for parts in take groups_in(run) {
      if parts.size > 1 and display_width(parts.join(" ")) <= max_width {
        found.push(:joined(parts))
      } else {
        for part in take parts { found.push(:single(part)) }
      }
    }
  }

  found
}

fn is_no_break_space(c: Char) -> Bool { c is '\u{a0}' | '\u{202f}' }

// Takes a run whose only spaces are no-break ones, and groups the words that they stand between.
fn groups_in(run: Str) -> List<List<Text>> {
  var groups = List<List<Text>>()
  for stretch in unicode.words(run).filter(each => display_width(each) > 0) {
    for at, word in cut_at_wide_stops(stretch) {
      if at == 0 and edit groups.last() is some(group) {
        group.push(word)
      } else {
        groups.push([word])
      }
    }
  }

  groups
}

fn cut_at_wide_stops(run: Str) -> List<Text> {
  var pieces = List<Text>(), piece = ""
  for character in unicode.graphemes(run) {
    is_ending = display_width(character) == 0 or character.chars.any(cannot_begin_line)
    if not is_ending and ends_in(piece, is_wide_stop) { pieces.push(replace(edit piece, "")) }
    piece.add(character)
  }

  pieces.push(piece)
  pieces
}
