fn painted(sheet: Sheet) -> Frame {
  var frame = Frame.new((sheet.columns, sheet.rows))
  sheet.paint(edit frame)
  frame
}

fn lines(sheet: Sheet) -> List<Text> {
  painted(sheet).text().lines().map(line => Text(line.trim_end()))
}

fn at(x: Int, y: Int) -> Point { Point { x, y } }

test "solid lines join where they meet, in the brighter tone" {
  var sheet = Sheet(4, 3)
  sheet.elbow(at(0, 0), at(3, 0), :plain)
  sheet.elbow(at(1, 0), at(3, 1), :shared)
  sheet.elbow(at(1, 0), at(3, 2), :plain)
  expect lines(sheet) == ["─┬──", " ├──", " ╰──"]
  expect painted(sheet).runs()[1].any(run => run.text == "├──" and run.style == Tone.shared.style)
}

test "a curve runs from one row to another" {
  var sheet = Sheet(6, 2)
  sheet.curve(at(0, 0), at(5, 1), :plain)
  expect lines(sheet) == ["⠒⠢⢄⣀", "    ⠉⠒"]
}

test "a line from far away is cut at the edges" {
  var sheet = Sheet(3, 2)
  sheet.elbow(at(0, -1_000_000_000), at(1_000_000_000, 1), :plain)
  sheet.curve(at(-1_000_000_000, 0), at(1_000_000_000, 0), :plain)
  expect lines(sheet) == ["│⠒⠒", "╰──"]
}

test "lines can be anywhere" (x: i8, y: i8, across: u8, rise: i16) {
  var sheet = Sheet(each(0, 9), each(0, 5))
  (from, to) = (at(x, y), at(Int(x) + across, Int(y) + rise))
  sheet.elbow(from, to, :plain)
  sheet.curve(from, to, :plain)
  _ = painted(sheet)
}
