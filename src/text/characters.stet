// The kinds of character that matter when text is checked, split into sentences and wrapped.
import unicode

// Whether it takes up a column. A space does, and so do some other invisible characters.
pub fn has_width(c: Char) -> Bool { unicode.char_width(c) > 0 }

// U+2800 is the Braille cell with no dots.
pub fn is_invisible(c: Char) -> Bool {
  c.is_space() or not has_width(c) or c == '\u{2800}' or unicode.is_default_ignorable(c)
}

// Whether there's anything to read.
pub fn is_visible(text: Str) -> Bool { text.chars.any(c => not is_invisible(c)) }

// These only hint at a direction. The ones that override it could make text read as something else.
pub fn is_direction_mark(c: Char) -> Bool { c is '\u{200e}' | '\u{200f}' | '\u{61c}' }

// Chinese and Japanese have no space after a sentence, since these marks are wide enough.
pub fn is_wide_stop(c: Char) -> Bool { c is '。' | '！' | '？' }
pub fn is_full_stop(c: Char) -> Bool { c is '.' | '。' | '।' }
pub fn is_stop(c: Char) -> Bool { c is '!' | '?' | '؟' or is_full_stop(c) or is_wide_stop(c) }

fn closes_quote_or_bracket(c: Char) -> Bool {
  unicode.category(c) is :close_punctuation | :final_punctuation
}

// In Chinese and Japanese, these stay with the text before them.
pub fn cannot_begin_line(c: Char) -> Bool {
  closes_quote_or_bracket(c) or "。，、！？：；．｡､.,!?:;".chars.has(c)
}

// Quotes, brackets and characters with no width may stand before a sentence's first letter, or
// after its stop.
pub fn may_surround_sentence(c: Char) -> Bool {
  c is '"' | '\'' | '¿' | '¡'
    or not has_width(c)
    or closes_quote_or_bracket(c)
    or unicode.category(c) is :open_punctuation | :initial_punctuation
}

// Whether the text ends in such a mark, but for what may surround a sentence.
pub fn ends_in(text: Str, is_mark: fn(Char) -> Bool) -> Bool {
  unicode.trim_where(text, may_surround_sentence).chars.last() is some(last) and is_mark(last)
}
