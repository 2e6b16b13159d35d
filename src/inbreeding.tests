import ./gardens { Picks, each_garden, garden_of, garden_without_loops, ids_of }
import ./models { is_in_lineage }

// Crosses the palms of the first two rows.
fn first_two(rows: Str) -> Text? { of_offspring(garden_of(rows), 0, 1)?.exact() }

fn first_selfed(rows: Str) -> Text? { of_offspring(garden_of(rows), 0, 0)?.exact() }

test "the textbook crosses" {
  expect first_two("X,A,B\nY,C,D") == "0"
  expect first_two("X,Y,B\nY,,") == "1/4"                                // parent and offspring
  expect first_two("X,A,B\nY,B,A") == "1/4"                              // full sibs
  expect first_two("X,A,B\nY,A,C") == "1/8"                              // half sibs
  expect first_two("X,P,C\nY,Q,D\nP,A,B\nQ,A,B") == "1/16"               // first cousins
  expect first_two("X,P,R\nY,Q,S\nP,A,B\nQ,A,B\nR,C,D\nS,C,D") == "1/8"  // double first cousins
}

test "two unknown parents aren't taken for one palm" {
  expect first_two("X,A,\nY,A,") == "1/8"
  expect first_two("X,A,\nY,B,") == "0"
}

test "each selfing halves what's left" {
  expect first_selfed("A,,") == "1/2"
  expect first_selfed("S1,A,A") == "3/4"
  expect first_selfed("S2,S1,S1\nS1,A,A") == "7/8"
  expect first_two("X,A,A\nY,A,A") == "1/2"
  expect first_two("X,S,B\nY,S,C\nS,A,A") == "3/16"  // half sibs by an inbred parent
  expect first_selfed(List.filled_by(69, at => "S{at},S{at + 1},S{at + 1}").join("\n"))
    == "1180591620717411303423/1180591620717411303424"
}

test "repeated crossing of full sibs follows Wright's series" {
  // What's not yet inbred is a Fibonacci number over a power of two, and there are 4^80 paths.
  var rows = "X1,A,B\nY1,A,B", fibonacci = (i128(2), i128(3))
  for generation in 1..=80 {
    if generation <= 5 or generation == 80 {
      whole = i128(2) << generation
      expect first_two(rows) == fraction_text(whole - fibonacci.1, whole)
    }

    parents = "X{generation},Y{generation}"
    rows = "X{generation + 1},{parents}\nY{generation + 1},{parents}\n{rows}"
    fibonacci = (fibonacci.1, fibonacci.0 + fibonacci.1)
  }
}

fn fraction_text(top: i128, bottom: i128) -> Text {
  if top % 2 == 0 { fraction_text(top / 2, bottom / 2) } else { "{top}/{bottom}" }
}

test "a cross has no figure if either palm depends on a loop" {
  expect first_two("X,X,A\nY,B,C") is none
  expect first_two("X,B,C\nY,L,B\nL,M,\nM,L,") is none
  expect first_two("X,A,B\nY,A,B\nL,L,X") == "1/4"
}

// The model is the spec's definition. It tries every way in which the palms could have inherited a
// gene, with one bit of `choices` for each copy that's passed on. Returns the ancestral copy that
// the palm has on this side.
fn origin(garden: Pedigree, id: PalmId, side: Int, choices: Int) -> Int {
  slot = 2 * id + side
  parent =
    (if side == 0 { garden.palms[id].seed } else { garden.palms[id].pollen }) else return slot
  origin(garden, parent, (choices >> slot) & 1, choices)
}

fn expect_chance_by_counting(garden: Pedigree, a: PalmId, b: PalmId) {
  ways = 1 << (2 * garden.palms.size)
  var same = 0
  for choices in 0..ways by 4 {  // The first palm is a founder, so its two bits don't matter.
    for (from_a, from_b) in [(0, 0), (0, 1), (1, 0), (1, 1)] {
      if origin(garden, a, from_a, choices) == origin(garden, b, from_b, choices) { same += 1 }
    }
  }

  chance = of_offspring(garden, a, b) else panic("there are no loops")
  expect chance.exact() == if same == 0 { "0" } else { fraction_text(same, ways) }
}

test "every pedigree of four palms agrees with counting the ways to inherit a gene" {
  for shape in 0..4 * 9 * 16 {
    garden = garden_without_loops([
      Picks { seed: 0, pollen: 0 },
      Picks { seed: shape % 2, pollen: shape / 2 % 2 },
      Picks { seed: shape / 4 % 3, pollen: shape / 12 % 3 },
      Picks { seed: shape / 36 % 4, pollen: shape / 144 },
    ])

    for other in 0..4 { expect_chance_by_counting(garden, 3, other) }
  }
}

test "larger pedigrees agree with counting too" (picks: [Picks; 6], other: u8) {
  expect_chance_by_counting(garden_without_loops(picks), 5, other % 6)
}

// The tabular method, for pedigrees that are too large to count. Floats are exact at this depth.
fn kinship_table(garden: Pedigree) -> List<List<F64>> {
  size = garden.palms.size
  var kinships = List.filled(size, List.filled(size, 0.0))
  for id, palm in garden.palms {
    for other in 0..id {
      by_seed = palm.seed.map(seed => kinships[seed][other]) else 0.0
      by_pollen = palm.pollen.map(pollen => kinships[pollen][other]) else 0.0
      kinships[id][other] = (by_seed + by_pollen) / 2.0
      kinships[other][id] = kinships[id][other]
    }

    own = if (palm.seed, palm.pollen) is (some(seed), some(pollen)) {
      kinships[seed][pollen]
    } else {
      0.0
    }

    kinships[id][id] = (1.0 + own) / 2.0
  }

  kinships
}

test "every cross agrees with the tabular method" (picks: [Picks; 13]) {
  garden = garden_without_loops(picks)
  for a, row in kinship_table(garden) {
    for b, kinship in row {
      expect of_offspring(garden, a, b).map(chance => F64(chance.as_mean().part_of(1 << 30)))
        == kinship * F64(1 << 30)
    }
  }
}

test "related palms are never called unrelated, nor the reverse" (picks: [Picks; 8], a: u8, b: u8) {
  garden = each_garden(picks)
  chance = of_offspring(garden, a % 8, b % 8) else return
  are_related = ids_of(garden).any(id => {
    [PalmId(a % 8), PalmId(b % 8)].all(palm => is_in_lineage(garden, id, palm))
  })

  expect chance.is_zero() != are_related
}
