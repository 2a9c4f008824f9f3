// What an instructor sets up, and can't change afterward: the land, the first fires, the margin,
// the shifts, and each sector with its crews.
import json { Json }
import ./ground { Ground }
import ./refusals { invalid }
import ./terrain { Point, Terrain }

const max_sectors = 24
const max_crews_per_sector = 6

// A name is part of a route's path.
pub type Name = Text
  where 1 <= it.size <= 32 and it.bytes.all(c => c is 'a'..='z' | '0'..='9' | '-'),
    "must be 1 to 32 lower-case letters, digits and dashes"

pub type Margin = Int where 1 <= it <= 720
pub type ShiftMinutes = Int where 10 <= it <= 1_440
pub type ShiftCount = Int where 1 <= it <= 60

// The meters of grass that a crew clears in an hour, when it's rested and has a lookout.
pub type Pace = Int where 1 <= it <= 1_000

pub data Crew is Json { name: Name, pace: Pace, start: Point }

// A rectangle that includes both of its corners.
pub data Sector is Json { name: Name, northwest: Point, southeast: Point, crews: List<Crew> }

pub fn Sector.has(self, point: Point) -> Bool {
  @northwest.x <= point.x <= @southeast.x and @northwest.y <= point.y <= @southeast.y
}

fn Sector.overlaps(self, other: Sector) -> Bool {
  max(@northwest.x, other.northwest.x) <= min(@southeast.x, other.southeast.x)
    and max(@northwest.y, other.northwest.y) <= min(@southeast.y, other.southeast.y)
}

pub data Scenario {
  terrain: Terrain,
  fires: List<Point>,
  margin: Margin,
  shift_minutes: ShiftMinutes,
  shift_count: ShiftCount,
  sectors: List<Sector>,
}

// Fails with a 400 that names the field at fault, unless the scenario can be played.
pub fn Scenario.validate(self) {
  if @fires.is_empty() { fail invalid("fires", "must have at least one square") }
  if Set.of(@fires).size < @fires.size { fail invalid("fires", "must be different squares") }
  for i, fire in @fires {
    if not (@terrain.square_at(fire) is some(square) and @terrain.covers[square].is_fuel()) {
      fail invalid("fires[{i}]", "must be a square of the map that can burn")
    }
  }

  if not (1 <= @sectors.size <= max_sectors) {
    fail invalid("sectors", "must have 1 to {max_sectors} sectors")
  }

  var crew_names = Set<Text>()
  for i, sector in @sectors {
    field = "sectors[{i}]"
    if @terrain.square_at(sector.southeast) is none or not sector.has(sector.northwest) {
      fail invalid(field, "must be on the map, from its north-west corner to its south-east one")
    }

    for earlier in @sectors[..i] {
      if earlier.name == sector.name { fail invalid("{field}.name", "is another sector's") }
      if earlier.overlaps(sector) { fail invalid(field, "overlaps another sector") }
    }

    if not (1 <= sector.crews.size <= max_crews_per_sector) {
      fail invalid("{field}.crews", "must have 1 to {max_crews_per_sector} crews")
    }

    for j, crew in sector.crews {
      if crew_names.has(crew.name) { fail invalid("{field}.crews[{j}].name", "is another crew's") }
      crew_names.add(crew.name)
      if not (@terrain.square_at(crew.start) is some(at) and @terrain.covers[at] is :safety_zone) {
        fail invalid("{field}.crews[{j}].start", "must be a safety zone")
      }
    }
  }
}

pub fn Scenario.crews(self) -> List<Crew> { @sectors.flat_map(sector => copy sector.crews) }

pub fn Scenario.sector_of(self, crew_name: Str) -> read Sector? {
  @sectors.first_where(sector => sector.crews.any(crew => crew.name == crew_name))
}

// The minute when a shift ends and the next one starts. Shifts count from 1.
pub fn Scenario.end_of(self, shift: Int) -> Int { shift * @shift_minutes }

// The square at a point that's already been checked, such as one of the scenario's or an order's.
pub fn Scenario.square_at(self, point: Point) -> Size {
  @terrain.square_at(point) else panic("the point was checked when it came in")
}

// The ground in minute 0.
pub fn Scenario.first_ground(self) -> Ground {
  var ground = Ground(@terrain.square_count())
  for fire in @fires { ground.burn(@square_at(fire), 0) }
  ground
}
