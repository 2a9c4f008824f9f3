// The land: a grid of squares, each with a cover and a height. It never changes.
//
// Clients name a square by a Point, counting from the north-west corner. Inside the program a
// square is its index, row by row.
import error
import json { Json }
import ./refusals { invalid }

pub const square_meters = 100
pub const max_side = 100

pub type Side = Int where 1 <= it <= max_side
pub type Coordinate = Int where 0 <= it < max_side
pub type Height = Int where 0 <= it <= 9_000  // in meters

pub data Point is Json { x: Coordinate, y: Coordinate }

// - `spread`: the fire's speed on flat ground with no wind, in millimeters a minute.
// - `toughness`: the work of clearing it, as a multiple of grass's. It's 0 if it can't be cleared.
// - `walk`: the minutes that it takes to walk onto it on the flat. It's 0 if nobody can.
pub table Cover | symbol: Char | spread: Int | toughness: Int | walk: Int {
  grass         | '.'          | 1_000       | 1              | 3
  brush         | 'b'          | 700         | 2              | 5
  timber        | 'T'          | 400         | 3              | 4
  home          | 'H'          | 500         | 0              | 2
  bare          | '_'          | 0           | 0              | 2
  safety_zone   | 'S'          | 0           | 0              | 2
  water         | '~'          | 0           | 0              | 0
}

pub fn Cover.is_fuel(self) -> Bool { @spread > 0 }

pub table Compass | dx: Int | dy: Int {
  north           | 0       | -1
  northeast       | 1       | -1
  east            | 1       | 0
  southeast       | 1       | 1
  south           | 0       | 1
  southwest       | -1      | 1
  west            | -1      | 0
  northwest       | -1      | -1
}

pub fn Compass.is_diagonal(self) -> Bool { @dx != 0 and @dy != 0 }

pub fn Compass.opposite(self) -> Compass { Compass.all[(Int(self) + 4) % 8] }

pub data Terrain { width: Side, covers: List<Cover>, heights: List<Height> }
  where heights.size == covers.size and covers.size <= max_side * max_side

// Reads a map that's drawn with each cover's symbol. With no heights, the land is flat.
pub fn Terrain.parse(vegetation: [Text], heights: [List<Height>] = []) -> Terrain {
  width = error.check_field(
    "vegetation",
    Side.of(vegetation.first()?.size else 0),
    "must have rows of 1 to 100 squares",
  )
  if vegetation.size > max_side or vegetation.any(row => row.size != width) {
    fail invalid("vegetation", "must have at most 100 rows, all of one length")
  }

  var covers = List<Cover>()
  for row in vegetation {
    for symbol in row.chars {
      cover = Cover.all.first_where(cover => cover.symbol == symbol)
      covers.push(error.check_field("vegetation", cover, "may only use the symbols . b T H _ S ~"))
    }
  }

  if heights.is_empty() {
    return Terrain { width, covers, heights: List.filled(covers.size, 0) }
  }

  if heights.size != vegetation.size or heights.any(row => row.size != width) {
    fail invalid("heights", "must have the same shape as the vegetation")
  }

  Terrain { width, covers, heights: heights.flat_map(row => copy row) }
}

// The map that `parse` read.
pub fn Terrain.vegetation(self) -> List<Text> { @rows(square => @covers[square].symbol) }

// Draws a map with one symbol for each square.
pub fn Terrain.rows(self, symbol_of: fn(Size) -> Char) -> List<Text> {
  List.filled_by(@row_count(), y => {
    var row = ""
    for x in 0..@width { row.push_char(symbol_of(y * @width + x)) }
    row
  })
}

pub fn Terrain.square_count(self) -> Size { @covers.size }
pub fn Terrain.row_count(self) -> Size { @covers.size / @width }

// Returns none if the point is off the map.
pub fn Terrain.square_at(self, point: Point) -> Size? {
  square = point.y * @width + point.x
  if point.x < @width and square < @covers.size { square } else { none }
}

pub fn Terrain.point_of(self, square: Size) -> Point {
  Point { x: square % @width, y: square / @width }
}

// Returns none at the edge of the map.
pub fn Terrain.neighbor(self, square: Size, heading: Compass) -> Size? {
  x = square % @width + heading.dx
  next = square + heading.dy * @width + heading.dx
  if 0 <= x < @width and 0 <= next < @covers.size { next } else { none }
}

// The claims about the fire and about walks all rest on `neighbor`, so this says what it has to be.
pub proof fn neighbor_is_next_door(terrain: Terrain, from: Point, to: Point, heading: Compass) {
  claim if terrain.square_at(from) is some(square) {
    is_next_door = to.x == from.x + heading.dx and to.y == from.y + heading.dy
    if terrain.square_at(to) is some(other) {
      (terrain.neighbor(square, heading) == other) == is_next_door
    }
  }
}

pub proof fn neighbors_are_mutual(terrain: Terrain, square: Size, heading: Compass) {
  require square < terrain.covers.size
  claim if terrain.neighbor(square, heading) is some(next) {
    terrain.neighbor(next, heading.opposite()) == square
  }
}
