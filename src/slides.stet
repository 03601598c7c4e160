// Splits a notice's text into slides, and gives each its reading time.
import json { Json }
import unicode { display_width }
import ./text/characters {
  ends_in, is_direction_mark, is_full_stop, is_invisible, is_stop, is_visible, is_wide_stop,
  may_surround_sentence,
}
import ./text/line_breaks { are_visible, clings, line_width, wrap }
import ./notices { VisibleBody, VisibleTitle }
import ./text/words { Word, words_of }

const lines_per_slide = 4

const seconds_to_look_up = 2
const columns_per_second = 15
const shortest_slide = 5

pub type SlideSeconds = Int where 1 <= it <= 20  // The fullest slide takes 14.

// Every slide has its notice's title, for someone who walks up in the middle.
pub data Slide is Json { title: Text, lines: List<Text>, seconds: SlideSeconds }

// Rule 1: five seconds at least, and after two to look up, at most 15 characters to a second.
pub spec fn Slide.can_be_read(self) -> Bool {
  columns = display_width(@title) + @lines.sum(line => display_width(line))
  @seconds >= 5 and columns <= (@seconds - 2) * 15
}

pub spec fn are_readable(slides: [Slide]) -> Bool {
  slides.size > 0 and every slide in slides { slide.can_be_read() }
}

spec fn has_text(lines: [Text]) -> Bool { lines.size > 0 and are_visible(lines) }

pub fn split(title: VisibleTitle, body: VisibleBody) -> List<Slide> {
  claim are_readable(result)

  // Rule 11.
  claim every slide in result { has_text(slide.lines) }

  heading = unicode.words(title).join(" ")
  pages = paginate(body)
  if pages.is_empty() { panic("a body has visible text") }
  pages.map(lines => timed(heading, lines))
}

fn timed(title: Str, lines: [Text]) -> Slide {
  claim result.can_be_read()

  columns = display_width(title) + lines.sum(line => display_width(line))
  seconds = max(shortest_slide, seconds_to_look_up + columns.ceil_div(columns_per_second))
  Slide { title, lines, seconds }
}

// Returns the lines of each slide. A sentence that fits on one slide is never split over two.
fn paginate(body: Str) -> List<List<Text>> {
  claim every page in result { has_text(page) }

  var pages = List<List<Text>>(), lines = List<Text>(), ends_in_number = false
  for paragraph in body.lines().filter(line => is_visible(line)) {
    invariant are_visible(lines) and pages.all(page => has_text(page))

    for at, sentence in sentences(paragraph) {
      // A number that has a line to itself still belongs to the sentence after it.
      number = if ends_in_number { lines.split_off(lines.size - 1) } else { List<Text>() }
      alone = number + wrap([], sentence)
      following = if at == 0 { lines + alone } else { wrap(lines, sentence) }
      ends_in_number = at == 0 and is_step_number(sentence.map(each => each.text()).join(" "))

      // Even a sentence that has to be split doesn't leave just its number behind.
      strands_number = at == 0 and lines.size == lines_per_slide - 1 and is_step_number(alone[0])
      if following.size > lines_per_slide and (alone.size <= lines_per_slide or strands_number) {
        pages.push(replace(edit lines, alone))
      } else {
        lines = following
      }

      while lines.size > lines_per_slide {
        rest = lines.split_off(lines_per_slide)
        pages.push(replace(edit lines, rest))
      }
    }
  }

  if not lines.is_empty() { pages.push(lines) }
  pages
}

// Returns the words of each sentence.
fn sentences(paragraph: Str) -> List<List<Word>> {
  var found = List<List<Word>>(), words = List<Word>()
  for word in take words_of(paragraph, line_width) {
    if words.last() is some(previous)
        and is_sentence_break(previous.last_part(), word.text())
        and not (found.is_empty() and is_step_number(words.map(each => each.text()).join(" "))) {
      found.push(replace(edit words, []))
    }

    words.push(word)
  }

  if not words.is_empty() { found.push(words) }
  found
}

// Whether this is just digits or a single letter, and then a full stop.
fn is_step_number(text: Str) -> Bool {
  (before, stop) = unicode.split_suffix_where(
    unicode.split_suffix_where(text, c => may_surround_sentence(c) or is_invisible(c)).0,
    is_full_stop,
  )
  number = unicode.trim_where(before, is_invisible)
  first = number.chars.first() else return false
  stop.char_count() == 1
    and (number.chars.all(unicode.is_digit)
      or (unicode.is_letter(first) and unicode.grapheme_count(number) == 1))
}

const abbreviations: List<Str> = ["Mr.", "Mrs.", "Ms.", "Dr.", "St.", "Apt.", "Bldg."]

const weekdays: List<Str> = [
  "Monday", "Tuesday", "Wednesday", "Thursday", "Friday", "Saturday", "Sunday",
]

// Asking for a capital, in scripts that have them, keeps "9 a.m. to noon" and "No. 4" together.
fn is_sentence_break(before: Str, after: Str) -> Bool {
  if clings(before, after) { return false }
  if ends_in(before, is_wide_stop) { return true }

  is_time =
    ["a.m.", "p.m."].any(suffix => unicode.trim_where(before, is_direction_mark).ends_with(suffix))
  ends_in(before, is_stop)
    and not abbreviations.has(unicode.trim_where(before, may_surround_sentence))
    and not (is_time
      and weekdays.any(day => unicode.trim_where(after, is_direction_mark).starts_with(day)))
    and unicode.trim_where(after, may_surround_sentence).chars.first() is some(initial)
    and unicode.is_letter(initial)
    and not unicode.is_lower(initial)
}
