// The side strip: the palm under the cursor, the inbreeding and the founder shares. The crossing
// list has such a strip too, for its means.
import extra/term_ui as ui
import extra/tui { Run, Style }
import ./ancestry { Share, Source }
import ./app { App, Offspring }
import ./fraction { Fraction, Mean }
import ./pedigree { PalmId, Pedigree }
import ./recorded_label
import ./sheet { Tone }
import ./styles { warning_style }
import ./totals { Means }

const width = 36

// What's left after the padding, and then after the scroll bar.
const inner_width = width - 2
const text_width = inner_width - 1
const bar_width = 5
const percent_width = 8
const scroll_step = 5

const heading_style = Style { bold: true }
const quiet_style = Style { dim: true }

// There may be thousands of shares, so each is only put into words when it's in view.
type Item =
  | words(Text, Style)
  | inbreeding(Fraction)
  | own_inbreeding(Fraction)
  | recorded(Run)
  | share(Size)
  | total
  | shared_ancestor(PalmId)

pub fn show(app: App) {
  pedigree = app.pedigree.value
  ui.column(width: :fixed(width), padding: (1, 0), () => {
    describe_cursor(app)
    ui.separator()
    if app.offspring is some(offspring) and not app.strip_follows_cursor {
      show_items(
        "offspring of {app.marks.palms()}",
        pedigree,
        offspring.shares else [],
        offspring_items(app, offspring.value),
      )
    } else {
      show_items("palm {app.cursor}", pedigree, app.shares.value else [], palm_items(app))
    }
  })
}

// Shows the means of a list that isn't empty, or why it has none.
pub fn show_means(pedigree: Pedigree, means: Means) {
  ui.column(width: :fixed(inner_width), () => {
    items = mean_items(pedigree, means)
    show_items("means", pedigree, means.totals?.shares else [], items, means.count)
  })
}

// The scrolling starts again from the top when `name` changes. Each figure is divided by `count`.
fn show_items(name: Str, pedigree: Pedigree, shares: [Share], items: [Item], count: Size = 1) {
  ui.with_size((_, rows) => {
    ui.scroll_list(
      name,
      items.size,
      takes_focus: false,
      at => show_item(pedigree, shares, items[at], count),
    )

    // A step that's longer than the rows in view would pass over some items.
    step = min(scroll_step, rows)
    if ui.is_pressed(:char('[')) { ui.scroll_by(name, -step) }
    if ui.is_pressed(:char(']')) { ui.scroll_by(name, step) }
  })
}

fn name_of(pedigree: Pedigree, palm: PalmId?) -> Text {
  pedigree.palms[palm else return "unknown"].name
}

fn describe_cursor(app: App) {
  (pedigree, spot) = (app.pedigree.value, app.cursor_spot())
  palm = pedigree.palms[app.cursor]
  others = spot.palms.size - 1
  title = if others == 0 {
    palm.name
  } else {
    "{palm.name} and {others.with_noun("sibling", "siblings")}"
  }

  ui.text(title, style: heading_style)
  show_parent("Seed parent    ", name_of(pedigree, palm.seed))
  show_parent("Pollen parent  ", name_of(pedigree, palm.pollen))
  if palm.line is some(line) {
    ui.label("Line {line} of the file", style: quiet_style)
  } else {
    ui.label("Only named as a parent", style: quiet_style)
  }
}

// A name that doesn't fit beside its label goes below it, on as many rows as it takes.
fn show_parent(label: Str, name: Str) {
  row = label + name
  if tui.display_width(row) <= inner_width { return ui.label(row) }
  ui.label(label)
  ui.text(name)
}

// Says why these palms have no figures.
fn withheld(title: Str, pedigree: Pedigree, palms: [PalmId]) -> List<Item> {
  cause = palms.filter_map(palm => pedigree.loop_behind(palm)).first()
    else panic("only a loop withholds figures")
  reason = "Not given, because {name_of(pedigree, cause)} is recorded as its own ancestor."
  [:words(title, heading_style), :words(reason, warning_style)]
}

fn palm_items(app: App) -> List<Item> {
  title = "Founder shares of {name_of(app.pedigree.value, app.cursor)}"
  count = recorded_label.of(app.pedigree.value, app.cursor)
  (some(chance), some(label), some(shares)) = (app.own_inbreeding, count, app.shares.value)
    else return withheld(title, app.pedigree.value, [app.cursor])
  [Item.own_inbreeding(chance), :recorded(label)] + share_items(title, shares)
}

fn offspring_items(app: App, offspring: Offspring) -> List<Item> {
  title = "Offspring of A × B"
  (some(chance), some(shares)) = (offspring.inbreeding, offspring.shares)
    else return withheld(title, app.pedigree.value, app.marks.palms())

  gap = Item.words("", Style {})
  var items: List<Item> = [:words(title, heading_style), :inbreeding(chance), gap]
  items += share_items("Founder shares of the offspring", shares)
  if not app.highlight.shared.is_empty() {
    items += [gap, :words("Shared ancestors", heading_style)]
  }

  items + app.highlight.shared.map(palm => Item.shared_ancestor(palm))
}

fn mean_items(pedigree: Pedigree, means: Means) -> List<Item> {
  title = "Mean of {means.count.with_noun("cross", "crosses")}"
  sums = means.totals else {
    pair = means.without_figure else panic("only a cross with no figure withholds the means")
    return withheld(title, pedigree, [pair.seed, pair.pollen])
  }

  items: List<Item> = [
    :words(title, heading_style),
    :inbreeding(sums.inbreeding),
    :words("", Style {}),
  ]
  items + share_items("Founder shares of the list", sums.shares)
}

fn share_items(title: Str, shares: [Share]) -> List<Item> {
  var items: List<Item> = [:words(title, heading_style)]
  var unknown = List<Item>()
  for at, entry in shares {
    match entry.source {
      :founder(_) => items.push(:share(at))
      :unknown_parent(_, _) => unknown.push(:share(at))
    }
  }

  if not unknown.is_empty() { items.push(:words("Unknown parents", heading_style)) }
  items + unknown + [:total]
}

fn show_item(pedigree: Pedigree, shares: [Share], item: Item, count: Size) {
  match item {
    :words(text, style) => ui.text(text, style: style)
    :inbreeding(chance) => show_share("Inbreeding", chance, count, Tone.shared.style)
    :own_inbreeding(chance) => show_share("Own inbreeding", chance, count, Style {})
    :recorded(label) => ui.styled_text([Run { text: "Recorded " }, label])
    :shared_ancestor(palm) => ui.text("◆ {name_of(pedigree, palm)}", style: Tone.shared.style)
    :share(at) =>
      show_share(source_name(pedigree, shares[at].source), shares[at].share, count, Style {})
    :total => {
      var total = fraction.zero()
      for entry in shares { total = total.add(entry.share) }
      show_share("Total", total, count, quiet_style)
    }
  }
}

fn source_name(pedigree: Pedigree, source: Source) -> Text {
  match source {
    :founder(palm) => name_of(pedigree, palm)
    :unknown_parent(palm, side) => "{side.name} of {name_of(pedigree, palm)}"
  }
}

// A name or a fraction is never cut short. If they don't fit in one row, they take more.
fn show_share(name: Str, total: Fraction, count: Size, style: Style) {
  share = Mean { total, count }
  exact = share.exact()
  room = text_width - percent_width - 1 - bar_width
  gap = room - tui.display_width(name) - exact.size
  ui.row(() => {
    ui.column(width: :fixed(room), style: style, () => if gap > 0 {
      ui.label("{name}{" ".repeat(gap)}{exact}")
    } else {
      ui.text(name)
      ui.text(exact, align: :right)
    })

    ui.label(share.percent().pad_start(percent_width), style: style)
    ui.label(" {bar(share)}", style: Style { ..style, color: :green })
  })
}

const partial_blocks: [Str; 8] = ["", "▏", "▎", "▍", "▌", "▋", "▊", "▉"]

fn bar(share: Mean) -> Text {
  eighths = share.part_of(8 * bar_width)
  "█".repeat(eighths / 8) + partial_blocks[eighths % 8]
}
