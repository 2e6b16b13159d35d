// The state of the viewer, and what the breeder can do to it. This module draws nothing.
import io
import ./ancestry { Share, founder_shares }
import ./camera { Camera, Ruler, nearest_spot }
import ./crosses { Crosses, Pair }
import ./finder { Finder }
import ./fraction { Fraction }
import ./inbreeding { Families }
import ./layout { Layout, Place, Request, Spot, Zoom }
import ./list_file { ListFile }
import ./list_view { ListRows, ListView }
import ./marks { Highlight, Mark, Marks }
import ./pedigree { PalmId, Pedigree, Side }
import ./problems { Problems }
import ./ranking { Ranking, rank }
import ./totals { Means }

// What's expected of an offspring of the two marked palms. There are no figures if they'd depend on
// a loop.
pub data Offspring { inbreeding: Fraction?, shares: List<Share>? }

pub type Dialog =
  | closed
  | help
  | find(Finder)
  | problems(selected: Size)
  | ranking(Ranking)
  | crosses(ListView)

// Under v, the rows that aren't removed are just the list, and every row has the right figure.
pub spec fn Dialog.suits(self, list: Frozen<ListFile>?, pedigree: Pedigree) -> Bool {
  if self is :crosses(view) {
    view.rows.value.crosses.are_current(pedigree)
      and list is some(file)
      and file.crosses == view.rows.value.listed()
  }
}

// The state is copied for each key, so its large parts are Frozen.
pub type App {
  pub readonly pedigree: Frozen<Pedigree>,
  pub readonly problems: Frozen<Problems>,
  pub readonly zoom: Zoom = :palms,
  pub readonly layout: Frozen<Layout>,
  pub readonly camera: Camera,
  // This is always a palm on the map, though it may be inside a collapsed family.
  pub readonly cursor: PalmId,
  // The inbreeding and the founder shares of the palm under the cursor.
  pub readonly own_inbreeding: Fraction?,
  pub readonly shares: Frozen<List<Share>?>,
  pub readonly marks: Marks = Marks {},
  pub readonly highlight: Frozen<Highlight>,
  pub readonly offspring: Frozen<Offspring>? = none,
  // While two palms are marked, the strip shows their offspring unless this is set.
  pub strip_follows_cursor: Bool = false,
  // Whether the map has only the marked palms and their ancestors.
  pub readonly is_focused: Bool = false,
  // The crossing list, as it's saved. There's none without --list.
  pub readonly list: Frozen<ListFile>?,
  pub readonly dialog: Dialog = :closed,
  // Why the last key did nothing, or what opening the list has changed.
  pub notice: Text = "",
  // A palm that's been singled out, and stays out of its collapsed family until the next zoom.
  revealed: PalmId? = none,
  // Without this, each move of the cursor in a deep pedigree would take seconds.
  families: Frozen<Families>,
}
  // The figures and the lights are never those of an earlier cursor or of earlier marks.
  claim @shares.value == founder_shares(@pedigree.value, @cursor, @cursor)
  claim inbreeding.is_own_figure(@pedigree.value, @cursor, @own_inbreeding)
  claim @families.value.are_right(@pedigree.value)
  claim match (@marks.a, @marks.b, @offspring) {
    (some(a), some(b), some(offspring)) => offspring.inbreeding
        == inbreeding.of_offspring(@pedigree.value, a, b)
      and offspring.shares == founder_shares(@pedigree.value, a, b)
    (some(_), some(_), none) => false
    else => @offspring is none
  }
  claim if @list is some(list) { list.crosses.are_current(@pedigree.value) }
  claim @dialog.suits(@list, @pedigree.value)
  claim @highlight.value.is_for(@marks, @pedigree.value)
  claim @problems.value.has_every_loop(@pedigree.value)
  claim @problems.value.has_every_spelling(@pedigree.value)

  // Every palm is on the map once, unless she has asked to see only the marked ancestry.
  claim @layout.value.has_no_palm_twice(@pedigree.value)
    and @layout.value.has_generations_in_order()
  claim @is_focused or every place in @layout.places { place is not none }

pub fn App.new(take pedigree: Pedigree, take list: ListFile? = none) -> App {
  require not pedigree.palms.is_empty()
  proved require if list is some(file) { file.crosses.are_current(pedigree) }

  layout = Layout(pedigree, Request {})
  cursor = layout.columns[0].spots[0].palms[0]
  var families = Families()
  App {
    camera: Camera { ruler: Ruler(pedigree, :palms) },
    cursor,
    own_inbreeding: families.of_palm(pedigree, cursor),
    families: Frozen.of(families),
    shares: Frozen.of(founder_shares(pedigree, cursor, cursor)),
    highlight: Frozen.of(Marks {}.highlight(pedigree)),
    problems: Frozen.of(Problems(pedigree)),
    list: list.map(file => Frozen.of(file)),
    pedigree: Frozen.of(pedigree),
    layout: Frozen.of(layout),
  }
}

pub fn App.cursor_place(self) -> Place { @layout.place_of(@cursor) }

pub fn App.cursor_spot(self) -> read Spot { @layout.spot(@cursor_place()) }

// Says how many cells the map has to draw in.
pub fn App.resize(edit self, columns: Size, rows: Size) {
  if (columns, rows) == (@camera.columns, @camera.rows) { return }
  @camera = Camera { ..@camera, columns, rows }
  @follow_cursor()
}

pub fn App.set_dialog(edit self, take dialog: Dialog) {
  proved require dialog.suits(@list, @pedigree.value)

  @dialog = dialog
}

fn App.follow_cursor(edit self) { @camera.follow(@layout.value, @cursor_place()) }

fn App.set_cursor(edit self, palm: PalmId) {
  @cursor = palm
  @own_inbreeding = @families.edit_value(families => families.of_palm(@pedigree.value, palm))
  @shares = Frozen.of(founder_shares(@pedigree.value, palm, palm))
}

fn App.select(edit self, place: Place) {
  if place != @cursor_place() { @set_cursor(@layout.spot(place).palms[0]) }
}

// ## Moving about

pub type Move = up | down | left | right | page_up | page_down | top | bottom

pub fn App.move_cursor(edit self, move: Move) {
  from = @cursor_place()
  row = @cursor_spot().row
  column = match move {
    :left => max(from.column - 1, 0)
    :right => min(from.column + 1, @layout.columns.size - 1)
    else => from.column
  }

  last = @layout.columns[column].spots.size - 1
  index = match move {
    :up => from.index - 1
    :down => from.index + 1
    :left | :right => nearest_spot(@layout.columns[column], row)
    :page_up => min(nearest_spot(@layout.columns[column], row - @camera.rows), from.index - 1)
    :page_down => max(nearest_spot(@layout.columns[column], row + @camera.rows), from.index + 1)
    :top => 0
    :bottom => last
  }

  @select(Place { column, index: index.clamp(0, last) })
  @follow_cursor()
}

// Slides the map by whole columns and half screens. The cursor comes along if it would be left
// behind.
pub fn App.pan(edit self, columns: Int, half_screens: Int) {
  @camera.pan(
    @layout.value,
    columns * @camera.ruler.pitch(),
    half_screens * @camera.rows.ceil_div(2),
  )
  if @camera.nearest_in_view(@layout.value, @cursor_place()) is some(place) { @select(place) }
}

// Zooms out by this many steps, or in if that's negative.
pub fn App.zoom_out(edit self, steps: Int) {
  @zoom = Zoom.all.get(Int(@zoom) + steps) else return
  @camera.ruler = Ruler(@pedigree.value, @zoom)
  @revealed = none
  @lay_out_again(@is_focused)
}

// No zoom hides a palm that's lit.
fn App.request(self, is_focused: Bool) -> Request {
  var kept = Set.of(@highlight.lights.keys())
  if @revealed is some(palm) { kept.add(palm) }
  only = if is_focused { some(@pedigree.with_ancestors(@marks.palms())) } else { none }
  Request { zoom: @zoom, kept, only }
}

// The cursor keeps its row on the screen, as far as the map's edges allow.
fn App.lay_out_again(edit self, is_focused: Bool) {
  before = @camera.point_of(@layout.value, @cursor_place())
  @layout = Frozen.of(Layout(@pedigree.value, @request(is_focused)))
  @is_focused = is_focused
  if @layout.places[@cursor] is none { @set_cursor(@marks.palms()[0]) }
  after = @camera.point_of(@layout.value, @cursor_place())
  @camera.pan(@layout.value, 0, after.y - before.y)
  @follow_cursor()
}

// ## Jumping

// Puts the cursor on a palm, even one that's in a collapsed family or left out by the focus.
pub fn App.go_to(edit self, palm: PalmId) {
  @revealed = palm
  place = @layout.places[palm]
  if place.map(shown => @layout.spot(shown).is_collapsed()) else true {
    @lay_out_again(@is_focused and place is not none)
  }

  @set_cursor(palm)
  @follow_cursor()
}

pub fn App.go_to_parent(edit self, side: Side) {
  if @pedigree.palms[@cursor].parent(side) is some(parent) {
    @go_to(parent)
  } else {
    @notice = "Its {side.name} parent is unknown."
  }
}

pub fn App.go_to_next_shared_ancestor(edit self) {
  shared = @highlight.shared
  if shared.is_empty() {
    @notice = "Mark two related palms with a and b, and n visits their shared ancestors."
    return
  }

  next = shared.find(@cursor).map(at => (at + 1) % shared.size) else 0
  @go_to(shared[next])
}

// ## Marking

pub fn App.toggle_mark(edit self, mark: Mark) {
  if @cursor_spot().is_collapsed() {
    @notice = "That's a collapsed family. Zoom in with + to mark one of its palms."
    return
  }

  var marks = copy @marks
  marks.toggle(mark, @cursor)
  @set_marks(marks)
}

pub fn App.mark_pair(edit self, pair: Pair) { @set_marks(Marks { a: pair.seed, b: pair.pollen }) }

pub fn App.clear_marks(edit self) { @set_marks(Marks {}) }

pub fn App.toggle_focus(edit self) {
  if @marks.palms().is_empty() {
    @notice = "Mark a palm with a or b, and f hides all but its ancestors."
    return
  }

  @lay_out_again(not @is_focused)
}

fn App.set_marks(edit self, marks: Marks) {
  @marks = marks
  pedigree = @pedigree.value
  @highlight = Frozen.of(@marks.highlight(pedigree))
  @offspring = @marks.pair().map(((a, b)) => Frozen.of(Offspring {
    inbreeding: inbreeding.of_offspring(pedigree, a, b),
    shares: founder_shares(pedigree, a, b),
  }))

  @strip_follows_cursor = false
  if not @cursor_spot().is_collapsed() { @revealed = @cursor }
  @lay_out_again(@is_focused and not marks.palms().is_empty())
}

// ## Ranking

pub fn App.rank_pollen(edit self) {
  if @cursor_spot().is_collapsed() {
    @notice = "That's a collapsed family. Zoom in with + to rank pollen for one of its palms."
  } else if not @pedigree.has_figures(@cursor) {
    @notice = "This palm depends on a loop, so there are no figures to rank its pollen by."
  } else if @pedigree.named_candidates is some(named) and named.is_empty() {
    @notice = "There are no candidates, since no row has yes under pollen candidate."
  } else {
    candidates = @families.edit_value(families => rank(@pedigree.value, @cursor, edit families))
    @dialog = :ranking(Ranking { mother: @cursor, candidates: Frozen.of(candidates) })
  }
}

// ## Keeping the crossing list

const how_to_start_a_list = "To keep a crossing list, start with: palmmap FILE --list CROSSES"

pub fn App.view_list(edit self) {
  if @list is some(list) {
    (rows, means) = (ListRows(list.crosses), Means.of(@pedigree.value, list.crosses))
    @dialog = :crosses(ListView { rows: Frozen.of(rows), means: Frozen.of(means) })
  } else {
    @notice = how_to_start_a_list
  }
}

pub fn App.marked_pair(self) -> Pair? { Pair { seed: try @marks.a, pollen: try @marks.b } }

// This is x on the map and in the ranking. It adds the cross at the end of the list, or removes it
// if it's there. The map has no pair until two palms are marked.
pub fn App.toggle_cross(edit self, chosen: Pair?) {
  require @dialog is not :crosses(_)
  claim ListFile.save returned _ or identical(@list, old @list)

  list = copy @list else {
    @notice = how_to_start_a_list
    return
  }

  pair = chosen else {
    @notice = "Mark the seed parent with a and the pollen parent with b, and x lists the cross."
    return
  }

  toggled =
    @families.edit_value(families => list.crosses.toggled(pair, @pedigree.value, edit families))
  changed = toggled else {
    @notice = "That cross has no figures, because of a loop, so it can't be listed."
    return
  }

  if @save(list.value, changed) is some(saved) { @list = saved }
}

// This is x under v. It removes a row's cross, or puts it back in its place.
pub fn App.toggle_row(edit self, pair: Pair) {
  claim ListFile.save returned _
    or (identical(@list, old @list) and identical(@dialog, old @dialog))

  :crosses(view) = copy @dialog else panic("only v has rows")
  list = copy @list else panic("v only opens if there's a list")
  rows = view.rows.value.toggled(pair)
  saved = @save(list.value, rows.listed()) else return
  means = Means.of(@pedigree.value, saved.crosses)
  @list = saved
  @dialog = :crosses(ListView { ..view, rows: Frozen.of(rows), means: Frozen.of(means) })
}

// Saves the list again if its figures have changed since it was last saved.
pub fn App.save_fresh_figures(edit self) {
  claim ListFile.save returned _ or identical(@list, old @list)

  list = copy @list else return
  if list.stale_figures == 0 { return }
  count = list.stale_figures.with_noun("figure", "figures")
  warning = "{count} changed, but the list wasn't saved"
  if @save(list.value, list.crosses, warning) is some(saved) {
    @list = saved
    @notice = "{count} changed, and the crossing list was saved again."
  }
}

// Returns the list as it is once these crosses are saved. If they can't be, it only sets the notice
// to the warning and the reason.
fn App.save(
  edit self,
  list: ListFile,
  listed: Crosses,
  warning: Str = "The list wasn't saved",
) -> Frozen<ListFile>? {
  claim if result is some(saved) { saved.crosses == listed and ListFile.save returned _ }
  claim identical(@list, old @list) and identical(@dialog, old @dialog)

  saved = list.save(listed, @pedigree.value) catch e {
    // The path would leave no room for the reason.
    reason = if e is io.Error(failure) { "{failure.reason}" } else { "{e}" }
    @notice = "{warning}: {reason}."
    return none
  }

  Frozen.of(saved)
}
