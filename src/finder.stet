// The dialog that finds a palm by its name.
import text_search
import unicode
import extra/term_ui as ui
import extra/tui { Style }
import ./dialog_outcome { Outcome }
import ./pedigree { PalmId, Pedigree }

pub type Finder {
  typed: Text = "",
  matches: Frozen<List<PalmId>> = Frozen.of([]),
  selected: Size = 0,
}

pub fn Finder.new() -> Finder { Finder {} }

// Returns the palms whose names contain `typed`, with or without their accents. The palm that the
// file would mean by that name comes first, and then the shortest.
fn search(pedigree: Pedigree, typed: Str) -> List<PalmId> {
  typed_key = unicode.name_key(typed)
  wanted = text_search.fold(typed_key)
  if wanted.is_empty() { return [] }
  var matches = List<PalmId>(), exact: PalmId? = none
  for id, palm in pedigree.palms {
    key = unicode.name_key(palm.name)
    if key == typed_key { exact = id }
    if text_search.fold(key).contains(wanted) { matches.push(id) }
  }

  matches.sort_by_int(id => if exact == id { 0 } else { pedigree.palms[id].name.size })
  matches
}

pub fn Finder.show(edit self, pedigree: Pedigree) -> Outcome {
  var outcome = Outcome.still_open
  ui.dialog("find", "Find a palm", () => {
    before = copy @typed
    is_entered = ui.text_input("name", edit @typed, placeholder: "Type part of its name")
    if @typed != before {
      (@matches, @selected) = (Frozen.of(search(pedigree, @typed)), 0)
    }

    matches = @matches.value
    @selected = ui.list(
      "matches",
      matches.size,
      @selected,
      takes_focus: false,
      height: :fixed(10),
      at => { ui.text(pedigree.palms[matches[at]].name) },
    )

    found = matches.size.with_noun("match", "matches")
    ui.label("{found} · Enter goes there · Esc closes", style: Style { dim: true })
    if is_entered and matches.get(@selected) is some(palm) { outcome = :chosen(palm) }
    if ui.is_pressed(:escape) { outcome = :canceled }
  })

  outcome
}
