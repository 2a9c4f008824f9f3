import error
import ./samples { at, sample }

// Returns the field that's refused after this change to a valid scenario of two sectors.
fn refused_field(change: fn(edit Scenario)) -> Text? {
  var scenario = sample(["S..~", "S..."], at(2))
  south_crew = Crew { name: "c", pace: 1, start: at(0, 1) }
  scenario.sectors[0].southeast = at(3, 0)
  scenario.sectors.push(Sector {
    name: "south",
    northwest: at(0, 1),
    southeast: at(3, 1),
    crews: [south_crew],
  })

  change(edit scenario)
  scenario.validate() catch e { return error.field_of(e) }
  none
}

test "a fire starts on fuel" {
  expect refused_field(_ => {}) is none
  expect refused_field(s => s.fires = []) == "fires"
  expect refused_field(s => s.fires.push(at(2))) == "fires"
  expect refused_field(s => s.fires.push(each(at(0), at(3), at(4), at(1, 2)))) == "fires[1]"
}

test "sectors are separate rectangles on the map" {
  expect refused_field(s => s.sectors = []) == "sectors"
  expect refused_field(s => s.sectors[1].southeast = at(4, 1)) == "sectors[1]"
  expect refused_field(s => s.sectors[1].southeast = at(3, 0)) == "sectors[1]"
  expect refused_field(s => s.sectors[1].northwest = at(3, 0)) == "sectors[1]"
  expect refused_field(s => s.sectors[1].name = "all") == "sectors[1].name"
}

test "each crew has its own name, and starts in a safety zone" {
  expect refused_field(s => s.sectors[1].crews = []) == "sectors[1].crews"
  expect refused_field(s => s.sectors[1].crews[0].name = "a") == "sectors[1].crews[0].name"
  expect refused_field(s => s.sectors[0].crews[1].start = at(1)) == "sectors[0].crews[1].start"
}
