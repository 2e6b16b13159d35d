// The side strip: the palm under the cursor, and the founder shares.
import extra/term_ui as ui
import extra/tui { Style }
import ./ancestry { Share, Source }
import ./app { App }
import ./fraction { Fraction }
import ./pedigree { PalmId, Pedigree }

const width = 36

// What's left after the padding and the scroll bar.
const text_width = width - 3
const bar_width = 5
const percent_width = 8
const scroll_step = 5

const heading_style = Style { bold: true }
const quiet_style = Style { dim: true }
const warning_style = Style { color: :red, bold: true }

// There may be thousands of shares, so each is only put into words when it's in view.
type Item = words(Text, Style) | share(Size) | total

pub fn show(app: App) {
  ui.column(width: :fixed(width), padding: (1, 0), () => {
    describe_cursor(app)
    ui.separator()
    items =
      share_items("Founder shares of {name_of(app.pedigree.value, app.cursor)}", app.shares.value)

    // Another palm's shares start from the top.
    list = "shares of {app.cursor}"
    ui.scroll_list(list, items.size, takes_focus: false, at => {
      show_item(app.pedigree.value, app.shares.value else [], items[at])
    })

    if ui.is_pressed(:char('[')) { ui.scroll_by(list, -scroll_step) }
    if ui.is_pressed(:char(']')) { ui.scroll_by(list, scroll_step) }
  })
}

fn name_of(pedigree: Pedigree, palm: PalmId?) -> Text {
  pedigree.palms[palm else return "unknown"].name
}

fn describe_cursor(app: App) {
  (pedigree, spot) = (app.pedigree.value, app.cursor_spot())
  palm = pedigree.palms[app.cursor]
  others = spot.palms.size - 1
  title = if others == 0 {
    palm.name
  } else {
    "{palm.name} and {others.with_noun("sibling", "siblings")}"
  }

  ui.text(title, style: heading_style)
  ui.label("Seed parent    {name_of(pedigree, palm.seed)}")
  ui.label("Pollen parent  {name_of(pedigree, palm.pollen)}")
  if palm.line is some(line) {
    ui.label("Line {line} of the file", style: quiet_style)
  } else {
    ui.label("Only named as a parent", style: quiet_style)
  }
}

fn share_items(title: Str, figures: List<Share>?) -> List<Item> {
  var items: List<Item> = [:words(title, heading_style)]
  shares = figures else {
    items.push(
      :words("Not given: they depend on a palm that's recorded as its own ancestor.", warning_style)
    )
    return items
  }

  var unknown = List<Item>()
  for at, entry in shares {
    match entry.source {
      :founder(_) => items.push(:share(at))
      :unknown_parent(_, _) => unknown.push(:share(at))
    }
  }

  if not unknown.is_empty() { items.push(:words("Unknown parents", heading_style)) }
  items + unknown + [:total]
}

fn show_item(pedigree: Pedigree, shares: [Share], item: Item) {
  match item {
    :words(text, style) => ui.text(text, style: style)
    :share(at) => show_share(source_name(pedigree, shares[at].source), shares[at].share, Style {})
    :total => {
      var total = fraction.zero()
      for entry in shares { total = total.add(entry.share) }
      show_share("Total", total, quiet_style)
    }
  }
}

fn source_name(pedigree: Pedigree, source: Source) -> Text {
  match source {
    :founder(palm) => name_of(pedigree, palm)
    :unknown_parent(palm, side) => "{side.name} of {name_of(pedigree, palm)}"
  }
}

// A name or a fraction is never cut short. If they don't fit in one row, they take more.
fn show_share(name: Str, share: Fraction, style: Style) {
  exact = share.exact()
  room = text_width - percent_width - 1 - bar_width
  gap = room - tui.display_width(name) - exact.size
  ui.row(() => {
    ui.column(width: :fixed(room), style: style, () => if gap > 0 {
      ui.label("{name}{" ".repeat(gap)}{exact}")
    } else {
      ui.text(name)
      ui.text(exact, align: :right)
    })

    ui.label(share.percent().pad_start(percent_width), style: style)
    ui.label(" {bar(share)}", style: Style { ..style, color: :green })
  })
}

const partial_blocks: [Str; 8] = ["", "▏", "▎", "▍", "▌", "▋", "▊", "▉"]

fn bar(share: Fraction) -> Text {
  eighths = share.part_of(8 * bar_width)
  "█".repeat(eighths / 8) + partial_blocks[eighths % 8]
}
