// Guesses where the sentences end in a line of a notice's body.
import unicode
import ./characters { ends_in, is_direction_mark, is_stop, is_wide_stop, may_surround_sentence }
import ./line_breaks { clings, line_width }
import ./words { Word, words_of }

// Returns the words of each sentence.
pub fn sentences_of(paragraph: Str) -> List<List<Word>> {
  var found = List<List<Word>>(), words = List<Word>()
  for word in take words_of(paragraph, line_width) {
    if words.last() is some(previous) and is_sentence_break(previous.last_part(), word.text()) {
      found.push(replace(edit words, []))
    }

    words.push(word)
  }

  if not words.is_empty() { found.push(words) }
  found
}

const abbreviations: List<Str> = ["Mr.", "Mrs.", "Ms.", "Dr.", "St.", "Apt.", "Bldg."]

const weekdays: List<Str> = [
  "Monday", "Tuesday", "Wednesday", "Thursday", "Friday", "Saturday", "Sunday",
]

// Asking for a capital, in scripts that have them, keeps "9 a.m. to noon" and "No. 4" together.
fn is_sentence_break(before: Str, after: Str) -> Bool {
  if clings(before, after) { return false }
  if ends_in(before, is_wide_stop) { return true }

  is_time =
    ["a.m.", "p.m."].any(suffix => unicode.trim_where(before, is_direction_mark).ends_with(suffix))
  ends_in(before, is_stop)
    and not abbreviations.has(unicode.trim_where(before, may_surround_sentence))
    and not (is_time
      and weekdays.any(day => unicode.trim_where(after, is_direction_mark).starts_with(day)))
    and unicode.trim_where(after, may_surround_sentence).chars.first() is some(initial)
    and unicode.is_letter(initial)
    and not unicode.is_lower(initial)
}
