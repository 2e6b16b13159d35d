import ./gardens { Picks, any_garden, each_garden, garden_without_loops, ids_of }
import ./models { is_ancestor, is_in_lineage }

fn with_parents(parents: [(PalmId?, PalmId?)]) -> Pedigree {
  Pedigree(parents.map(((seed, pollen)) => Palm { name: "", seed, pollen }))
}

test "a palm comes one generation after its later parent, in whatever order they're listed" {
  garden = with_parents([(1, 3), (2, 3), (none, none), (none, none), (none, 0)])
  expect garden.generations == [2, 1, 0, 0, 3] and garden.loops.is_empty()
}

test "a loop takes the figures from its palms and their descendants, and from nobody else" {
  garden = with_parents([(none, none), (0, 2), (1, 1), (2, 0), (0, 0), (5, none)])
  expect garden.loops == [[1, 2], [5]]
  expect garden.generations == [0, none, none, none, 1, none]
}

fn expect_plain_answers(garden: Pedigree) {
  ids = ids_of(garden)
  looped = ids.filter(id => is_ancestor(garden, id, id))
  expect garden.loops.flat_map(members => members).sorted() == looped
  for id in ids {
    lineage = ids.filter(other => is_in_lineage(garden, other, id))
    expect garden.with_ancestors([id]).keys().sorted() == lineage
    expect garden.has_figures(id) == not lineage.any(other => looped.has(other))
    expect (garden.loop_of(id) is not none) == looped.has(id)
    expect (garden.loop_behind(id) is none) == garden.has_figures(id)
    if garden.loop_behind(id) is some(cause) { expect lineage.has(cause) and looped.has(cause) }
  }
}

test "loops, ancestors and who has figures agree with a plain search" (picks: List<Picks>) {
  expect_plain_answers(any_garden(picks.first_items(14)))
  expect_plain_answers(garden_without_loops(picks.first_items(14)))
}

test "the generations don't depend on the order that's proposed" (picks: [Picks; 8], order: [u8]) {
  garden = each_garden(picks)
  expect find_generations(garden.palms, order.map(id => u32(id % 8))) == garden.generations
}

test "two palms are on the same loop only if each is the other's ancestor" (picks: [Picks; 10]) {
  garden = any_garden(picks)
  for a in 0..10 {
    for b in 0..10 {
      expect (garden.loop_of(a) is not none and garden.loop_of(a) == garden.loop_of(b))
        == (is_ancestor(garden, a, b) and is_ancestor(garden, b, a))
    }
  }
}
