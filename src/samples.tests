// Small scenarios for the other modules' tests.
import ./scenario { Crew, Scenario, Sector }
import ./terrain { Point, Terrain }

pub fn at(x: Int, y: Int = 0) -> Point { Point { x, y } }

// One sector covers the map. Its crews "a" and "b" start in the first safety zone, and clear a
// square of grass in 20 minutes with a lookout. There are four shifts of 600 minutes, and the
// margin is 10.
pub fn sample(vegetation: [Text], fire: Point) -> Scenario {
  terrain = Terrain.parse(vegetation) catch _ { panic("a sample's map is valid") }
  start = terrain.point_of(terrain.covers.find(:safety_zone) else panic("it has a safety zone"))
  crews: List<Crew> = [Crew { name: "a", pace: 300, start }, Crew { name: "b", pace: 300, start }]
  southeast = terrain.point_of(terrain.square_count() - 1)
  sectors: List<Sector> = [Sector { name: "all", northwest: at(0, 0), southeast, crews }]
  Scenario { terrain, fires: [fire], margin: 10, shift_minutes: 600, shift_count: 4, sectors }
}
