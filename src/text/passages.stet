// Divides a notice's body into passages, which a slide keeps whole if it can. A passage is a
// sentence, along with its number if it begins a numbered step. The rules for steps are all here.
import unicode
import ./characters { is_full_stop, is_invisible, is_visible, may_surround_sentence }
import ./line_breaks { wrap }
import ./sentences { sentences_of }
import ./words { Word }

pub data Passage { start: Start, words: List<Word> }

pub type Start =
  | in_line       // after another sentence
  | new_line      // at the start of one of the body's lines
  | under_number  // likewise, when the line before it has just the step's number

pub fn passages_of(body: Str) -> List<Passage> {
  var found = List<Passage>()
  for paragraph in body.lines().filter(line => is_visible(line)) {
    for at, words in take sentences_of(paragraph) {
      // A step's number looks like a whole sentence, but it belongs to the one after it.
      if edit found.last() is some(last) and last.is_just_a_number() {
        if at > 0 {
          last.words.append(words)
        } else {
          found.push(Passage { start: :under_number, words })
        }
      } else {
        found.push(Passage { start: if at > 0 { :in_line } else { :new_line }, words })
      }
    }
  }

  found
}

fn Passage.is_just_a_number(self) -> Bool {
  @start is not :in_line and is_step_number(@words.map(word => word.text()).join(" "))
}

// Returns the passage's own lines. If its number is the last of the lines `above`, it takes that.
pub fn Passage.take_lines(self, edit above: List<Text>) -> List<Text> {
  own = wrap([], @words)
  if @start is :under_number { above.split_off(above.size - 1) + own } else { own }
}

// Whether a slide may end after `count` of the passage's own lines. It can't end with just a
// number.
pub fn Passage.may_split_after(self, count: Int, lines: [Text]) -> Bool {
  not (count == 1 and @start is not :in_line and is_step_number(lines[0]))
}

// Whether this is just digits or a single letter, and then a full stop.
fn is_step_number(text: Str) -> Bool {
  (before, stop) = unicode.split_suffix_where(
    unicode.split_suffix_where(text, c => may_surround_sentence(c) or is_invisible(c)).0,
    is_full_stop,
  )
  number = unicode.trim_where(before, is_invisible)
  first = number.chars.first() else return false
  stop.char_count() == 1
    and (number.chars.all(unicode.is_digit)
      or (unicode.is_letter(first) and unicode.grapheme_count(number) == 1))
}
