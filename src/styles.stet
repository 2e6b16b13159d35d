// The styles that several parts of the screen share. The map's lines have theirs in sheet.stet.
import extra/tui { Style }

pub const warning_style = Style { color: :red, bold: true }
