// Fits a palm's name into the room that the screen has for it.
import unicode
import extra/tui

// Returns the name in at most `width` columns. If it's wider it loses its middle, and at least half
// of what's left is its end, since that's where the names of one trial differ.
pub fn shorten(name: Str, width: Size) -> Text {
  text = name.replace("\t", " ")  // A tab's width would depend on where it's drawn.
  if tui.display_width(text) <= width { return text }

  var end_from = text.size, end_width = 0
  while 2 * end_width < width {
    earlier = unicode.grapheme_start(text, end_from - 1)
    wider = end_width + tui.display_width(text[earlier..end_from])
    if wider >= width { break }  // It would leave no room for the ellipsis.
    (end_from, end_width) = (earlier, wider)
  }

  tui.truncate(text, width - end_width) + text[end_from..]
}

// Fits two names into `room` columns between them. Each has half, and any that the other leaves.
pub fn shorten_both(first: Str, second: Str, room: Size) -> (Text, Text) {
  short_first = shorten(first, max(room / 2, room - tui.display_width(second)))
  (short_first, shorten(second, room - tui.display_width(short_first)))
}
