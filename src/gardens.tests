// Pedigrees for the other tests.
import ./pedigree { Palm, PalmId, Pedigree }
import ./records

// Each row is a palm, its seed parent and its pollen parent.
pub fn garden_of(rows: Str) -> Pedigree { records.read("palm,seed parent,pollen parent\n{rows}") }

// What `records.read` says of a file that it refuses.
pub fn refusal_of(text: Str) -> Text? {
  _ = records.read(text) catch e { return "{e}" }
  none
}

// The rows of a small garden, which has a pair of reciprocal families and a selfing.
pub const season_rows = """
  palm,seed parent,pollen parent,pollen candidate
  Deli,,,
  AVROS,,,no
  LaMe,,,
  D1,Deli,AVROS,yes
  D2,Deli,AVROS,yes
  R1,LaMe,Deli,yes
  H1,Deli,LaMe,YES
  L1,LaMe,self,yes
  E1,D1,D2,yes
  """

pub fn season() -> Pedigree { records.read(season_rows) }

// A crossing list for that garden.
pub const season_list = "seed parent,pollen parent,inbreeding\nD1,L1,0\nD1,H1,0.125\nD2,H1,0.125\n"

// The same garden, but H1 is its own seed parent.
pub fn season_with_loop() -> Pedigree {
  records.read(season_rows.replace("H1,Deli,LaMe", "H1,H1,LaMe"))
}

// Two founders, and two of their offspring.
pub const sibs_rows =
  "palm,seed parent,pollen parent\nDeli,,\nAVROS,,\nD1,Deli,AVROS\nD2,Deli,AVROS\n"

// The rows of a garden whose records have gaps. O1 has no known father, and Ekona has no row.
pub const patchy_rows = """
  palm,seed parent,pollen parent,pollen candidate
  Deli,,,
  AVROS,,,
  LaMe,,,yes
  D1,Deli,AVROS,yes
  D2,Deli,AVROS,
  O1,D2,OP,yes
  E1,D1,D2,yes
  S1,E1,self,yes
  T1,S1,O1,yes
  N1,D1,Ekona,yes
  """

pub fn patchy() -> Pedigree { records.read(patchy_rows) }

// Twenty selfings, from S20 in the first row to the founder S0 in the last.
pub fn selfed_line() -> Pedigree {
  garden_of(List.filled_by(20, at => "S{20 - at},S{19 - at},self\n").join("") + "S0,,")
}

// Two families by one pollen parent, and a cross between them.
pub fn half_sibs() -> Pedigree {
  garden_of("Deli,,\nAvros,,\nD1,Deli,Avros\nD2,Deli,Avros\nT1,Avros,\nX1,D2,T1")
}

// The rows of one family, from S0 on, and of its parents.
pub fn family_rows(size: Size) -> Text {
  "Deli,,\nAvros,,\n" + List.filled_by(size, at => "S{at},Deli,Avros").join("\n")
}

pub fn nursery(size: Size = 100) -> Pedigree { garden_of(family_rows(size)) }

// P1 and its ancestors, of which there are twice as many in each earlier generation.
pub fn full_ancestry(generations: Size) -> Pedigree {
  rows = List.filled_by((1 << generations) - 1, at => "P{at + 1},P{2 * at + 2},P{2 * at + 3}")
  garden_of(rows.join("\n"))
}

pub fn id_of(garden: Pedigree, name: Str) -> PalmId {
  garden.palms.find_where(palm => palm.name == name) else panic("there's no {name}")
}

pub fn ids_of(garden: Pedigree) -> List<PalmId> {
  List.filled_by(garden.palms.size, id => PalmId(id))
}

// These are as they stand in a file, with | for its separator.
pub const blank_rows: List<Text> = ["", " ", "\t", "|", "||", "||||||", " |\u{a0}| ", `""|""|""`]

// Each choice puts a blank row among these, or above or below them all.
pub fn with_blank_rows(rows: [Text], choices: [(u8, u8)]) -> List<Text> {
  var spaced = copy rows
  for (position, blank) in choices {
    spaced.insert(position % (spaced.size + 1), blank_rows[blank % blank_rows.size])
  }

  spaced
}

// Few enough choices that generated palms are often related. 0 stands for an unknown parent.
pub type Pick = Size where it <= 12
pub data Picks { seed: Pick, pollen: Pick }

fn pick_among(pick: Pick, count: Size) -> PalmId? {
  if pick == 0 or count == 0 { none } else { (pick - 1) % count }
}

// Returns a pedigree with a palm for each of `picks`, whose parents are among the first
// `count(id)`.
fn picked_garden(picks: [Picks], count: fn(PalmId) -> Size) -> Pedigree {
  Pedigree(List.filled_by(picks.size, id => Palm {
    name: "P{id}",
    seed: pick_among(picks[id].seed, count(id)),
    pollen: pick_among(picks[id].pollen, count(id)),
    line: id + 2,
  }))
}

// Any palm can be the parent of any other, so there may be loops.
pub fn any_garden(picks: [Picks]) -> Pedigree { picked_garden(picks, _ => picks.size) }

pub fn garden_without_loops(picks: [Picks]) -> Pedigree { picked_garden(picks, id => id) }

// The test runs once with each kind, since few palms have figures where loops are allowed.
pub fn each_garden(picks: [Picks]) -> Pedigree {
  if each(true, false) { any_garden(picks) } else { garden_without_loops(picks) }
}
