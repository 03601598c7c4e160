// Fills slides with the lines of a notice's body.
import ./line_breaks { are_visible, wrap }
import ./passages { passages_of }

const lines_per_slide = 4

pub spec fn has_text(lines: [Text]) -> Bool { lines.size > 0 and are_visible(lines) }

// Returns the lines of each slide. A passage that fits on one slide is never split over two.
pub fn paginate(body: Str) -> List<List<Text>> {
  claim every page in result { has_text(page) }

  var pages = List<List<Text>>(), lines = List<Text>()
  for passage in passages_of(body) {
    invariant are_visible(lines) and pages.all(page => has_text(page))

    alone = passage.take_lines(edit lines)
    following = if passage.start is :in_line { wrap(lines, passage.words) } else { lines + alone }
    lines_left = lines_per_slide - lines.size
    if following.size > lines_per_slide
        and (alone.size <= lines_per_slide or not passage.may_split_after(lines_left, alone)) {
      pages.push(replace(edit lines, alone))
    } else {
      lines = following
    }

    while lines.size > lines_per_slide {
      rest = lines.split_off(lines_per_slide)
      pages.push(replace(edit lines, rest))
    }
  }

  if not lines.is_empty() { pages.push(lines) }
  pages
}
