// Makes a notice's slides, and gives each its reading time. text/pages.stet finds their lines.
import json { Json }
import unicode { display_width }
import ./notices { VisibleBody, VisibleTitle }
import ./text/pages { has_text, paginate }

const seconds_to_look_up = 2
const columns_per_second = 15
const shortest_slide = 5

pub type SlideSeconds = Int where 1 <= it <= 20  // The fullest slide takes 14.

// Every slide has its notice's title, for someone who walks up in the middle.
pub data Slide is Json { title: Text, lines: List<Text>, seconds: SlideSeconds }

// Rule 1: five seconds at least, and after two to look up, at most 15 characters to a second.
pub spec fn Slide.can_be_read(self) -> Bool {
  columns = display_width(@title) + @lines.sum(line => display_width(line))
  @seconds >= 5 and columns <= (@seconds - 2) * 15
}

pub spec fn are_readable(slides: [Slide]) -> Bool {
  slides.size > 0 and every slide in slides { slide.can_be_read() }
}

pub fn split(title: VisibleTitle, body: VisibleBody) -> List<Slide> {
  claim are_readable(result)

  // Rule 11.
  claim every slide in result { has_text(slide.lines) }

  heading = unicode.words(title).join(" ")
  pages = paginate(body)
  if pages.is_empty() { panic("a body has visible text") }
  pages.map(lines => timed(heading, lines))
}

fn timed(title: Str, lines: [Text]) -> Slide {
  claim result.can_be_read()

  columns = display_width(title) + lines.sum(line => display_width(line))
  seconds = max(shortest_slide, seconds_to_look_up + columns.ceil_div(columns_per_second))
  Slide { title, lines, seconds }
}
