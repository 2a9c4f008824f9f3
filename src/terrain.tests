test "a map is read row by row" {
  terrain = Terrain.parse([".bT", "H_S"], [[1, 2, 3], [4, 5, 6]])
  expect terrain.covers == [:grass, :brush, :timber, :home, :bare, :safety_zone]
  expect terrain.vegetation() == [".bT", "H_S"]
  expect terrain.heights == [1, 2, 3, 4, 5, 6]
  expect terrain.square_at(Point { x: 1, y: 1 }) == 4
  expect terrain.point_of(5) == Point { x: 2, y: 1 }
  expect terrain.square_at(each(Point { x: 3, y: 0 }, Point { x: 0, y: 2 })) is none
}

test "a map must be a rectangle of known symbols, up to 100 by 100" {
  maps: List<List<Text>> = [
    [],
    [""],
    ["..", "."],
    [".x"],
    ["..", "é"],
    [".".repeat(101)],
    List.filled(101, Text(".")),
  ]
  expect Terrain.parse(maps[each(0..maps.size)]) fails error.Error { status: 400, .. }
  expect Terrain.parse([".."], [[1], [2]]) fails error.Error { status: 400, .. }
  expect Terrain.parse(List.filled(100, ".".repeat(100))).square_count() == 10_000
}

test "neighbors don't wrap around the map's edges" {
  terrain = Terrain.parse(["...", "..."])
  expect Compass.all.filter_map(heading => terrain.neighbor(2, heading)) == [5, 4, 1]
  expect Compass.all.filter_map(heading => terrain.neighbor(3, heading)) == [0, 1, 4]
}
