import ./gardens { Picks, each_garden, garden_of, ids_of }

// Each spot of a column, as its row and its palms' names.
fn spots_in(garden: Pedigree, request: Request, column: Size) -> Text {
  spots = Layout(garden, request).columns[column].spots
  spots.map(spot => "{spot.row}:{spot.palms.map(id => garden.palms[id].name).join("")}").join(" ")
}

// A family of seven, in which c is a parent, and one of two.
const nursery = "a,X,Y\nb,X,Y\nc,X,Y\nd,X,Y\ne,X,Y\nf,X,Y\ng,X,Y\nh,c,Y\ni,c,Y"

test "zooming out collapses large families first, and then parents and small families" {
  garden = garden_of(nursery)
  expect spots_in(garden, Request {}, 1) == "1:a 2:b 3:c 4:d 5:e 6:f 7:g"
  expect spots_in(garden, Request {}, 2) == "4:h 5:i"
  expect spots_in(garden, Request { zoom: :parents }, 1) == "1:c 2:abdefg"
  expect spots_in(garden, Request { zoom: :parents }, 2) == "2:h 3:i"
  expect spots_in(garden, Request { zoom: :families }, 1) == "1:abcdefg"
  expect spots_in(garden, Request { zoom: :families }, 2) == "2:hi"
  expect spots_in(garden, Request { zoom: :overview }, 2) == "0:hi"
}

test "a palm that's kept stays out of its collapsed family" {
  request = Request { zoom: :families, kept: Set.of([PalmId(4)]) }
  expect spots_in(garden_of(nursery), request, 1) == "1:e 2:abcdfg"
}

test "palms that have no generation get the last column" {
  garden = garden_of("L,L,A\nM,L,A\nC,A,A")
  expect Layout(garden, Request {}).columns.map(column => column.generation) == [0, 1, none]
  expect spots_in(garden, Request {}, 2) == "1:L 2:M"
}

fn expect_each_palm_once(garden: Pedigree, request: Request, layout: Layout) {
  var drawn = List<PalmId>()
  for at, column in layout.columns {
    expect not column.spots.is_empty()
    for index, spot in column.spots {
      for id in spot.palms {
        drawn.push(id)
        expect layout.places[id] == Place { column: at, index }
        expect column.generation == garden.generations[id]
        if request.kept.has(id) or request.zoom is :palms { expect not spot.is_collapsed() }
      }
    }
  }

  expect drawn.sorted() == (request.only.map(only => only.keys().sorted()) else ids_of(garden))
}

fn expect_tidy_families(garden: Pedigree, zoom: Zoom, layout: Layout) {
  for at, column in layout.columns {
    rows = column.spots.map(spot => spot.row)
    headings = if zoom.shows_names { column.families.map(family => family.row) } else { [] }
    expect rows.is_sorted() and column.families.map(family => family.row).is_sorted()
    expect Set.of(rows + headings).size == rows.size + headings.size
    expect rows.all(row => row < layout.rows)

    var end_of_previous = 0
    for family in column.families {
      expect family.first_spot == end_of_previous and family.row <= rows[family.first_spot]
      end_of_previous = family.end_spot
      for id in column.spots[family.first_spot..family.end_spot].flat_map(spot => spot.palms) {
        expect (garden.palms[id].seed, garden.palms[id].pollen) == (family.seed, family.pollen)
      }

      side = family.hangs_from else continue
      place = layout.place_of(family.parent(side) else panic("it hangs from a known parent"))
      expect place.column == at - 1 and layout.spot(place).row <= family.row
    }

    if column.generation != 0 { expect end_of_previous == column.spots.size }
  }
}

test "every palm has one place, with its siblings and after its parents" (
  first: Picks,
  rest: List<Picks>,
  copies: u8,
  chosen: u8,
) {
  picks = [first] + rest + List.filled(copies % 12, first)
  garden = each_garden(picks)
  palm = PalmId(chosen % picks.size)
  only = if each(true, false) { some(garden.with_ancestors([palm])) } else { none }
  request = Request { zoom: each(Zoom.all), kept: Set.of([palm]), only }
  layout = Layout(garden, request)
  expect_each_palm_once(garden, request, layout)
  expect_tidy_families(garden, request.zoom, layout)
}
