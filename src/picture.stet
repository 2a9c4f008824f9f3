// Draws an exercise as an SVG map. One unit of the drawing is a tenth of a square.
import markup
import ./escape { Step }
import ./report { History }
import ./terrain { Cover, Point, Terrain }

const min_width = 480  // so that the caption and the key fit
const caption_height = 26
const key_height = 40

table color_of(cover: Cover) -> Str {
  :grass       => "#d9d08b"
  :brush       => "#9fb26a"
  :timber      => "#547f55"
  :home        => "#e9e2c4"
  :bare        => "#bdb7ae"
  :safety_zone => "#7fdcc0"
  :water       => "#6ba6d6"
}

const cleared_color = "#2448a8"
const just_burned_color = "#e4572e"
const burned_color = "#453d3a"
const withdrawal_color = "#7b1fd1"

pub fn draw(title: Str, history: History) -> Html {
  terrain = history.scenario.terrain
  (width, map_height) = (max(terrain.width * 10, min_width), terrain.row_count() * 10)
  height = caption_height + map_height + key_height
  land = List.filled_by(terrain.square_count(), square => draw_square(history, square))
  caption = "Shift {history.shift()} of {history.scenario.shift_count}, minute {history.minute()}"
  """
    <svg xmlns="http://www.w3.org/2000/svg" viewBox="0 0 {width} {height}" font-family="sans-serif" font-size="8">
    <rect width="{width}" height="{height}" fill="#fbf8f1"/>
    <text x="4" y="11" font-size="10" font-weight="bold">{title}</text><text x="4" y="22">{caption}</text>
    <g transform="translate({(width - terrain.width * 10) / 2} {caption_height})">
    <g shape-rendering="crispEdges">{land}</g>{draw_homes(history)}{draw_sectors(history)}{draw_crews(history)}
    </g>
    <g transform="translate(4 {caption_height + map_height + 6})">{draw_key()}</g>
    </svg>
    """
}

fn draw_square(history: History, square: Size) -> Html {
  terrain = history.scenario.terrain
  Point { x, y } = terrain.point_of(square)
  color = match history.mark(square) {
    :untouched => color_of(terrain.covers[square])
    :cleared => cleared_color
    :just_burned => just_burned_color
    :burned_earlier => burned_color
  }

  ground: Html = "<rect x='{x * 10}' y='{y * 10}' width='10' height='10' fill='{color}'/>"

  // The light is from the north-west, so land that rises away from it is bright.
  toward_light = terrain.neighbor(square, :northwest)
    else terrain.neighbor(square, :west)
    else terrain.neighbor(square, :north)
  rise = terrain.heights[square] - terrain.heights[toward_light else return ground]
  if rise == 0 { return ground }
  (light, percent) = (if rise > 0 { "#fff" } else { "#000" }, min(rise.abs() / 2, 35))
  "{ground}<rect x='{x * 10}' y='{y * 10}' width='10' height='10' fill='{light}' opacity='{percent}%'/>"
}

fn draw_home(x: Int, y: Int, is_lost: Bool) -> Html {
  (fill, stroke) = if is_lost { ("#111", "#ffb199") } else { ("#fff", "#1d3557") }
  "<path d='M{x + 2} {y + 9}v-4l3-4l3 4v4z' fill='{fill}' stroke='{stroke}'/>"
}

fn draw_homes(history: History) -> List<Html> {
  var homes = List<Html>()
  for square, cover in history.scenario.terrain.covers {
    if cover is not :home { continue }
    Point { x, y } = history.scenario.terrain.point_of(square)
    homes.push(draw_home(x * 10, y * 10, history.mark(square).is_burned()))
  }

  homes
}

fn draw_sectors(history: History) -> List<Html> {
  var sectors = List<Html>()
  for sector in history.scenario.sectors {
    (x, y) = (sector.northwest.x * 10, sector.northwest.y * 10)
    (width, height) = (sector.southeast.x * 10 + 10 - x, sector.southeast.y * 10 + 10 - y)
    sectors.push("""
      <rect x="{x}" y="{y}" width="{width}" height="{height}" fill="none" stroke="#1d3557" stroke-width=".6" stroke-dasharray="4 2"/>
      <text x="{x + 3}" y="{y + 9}" fill="#1d3557" stroke="#fff" stroke-width="1.5" paint-order="stroke">{sector.name}</text>
      """)
  }

  sectors
}

fn draw_walk(terrain: Terrain, steps: [Step], color: Str) -> Html {
  points = steps.map(step => {
    Point { x, y } = terrain.point_of(step.square)
    "{x * 10 + 5},{y * 10 + 5}"
  })

  "<polyline points='{points.join(" ")}' fill='none' stroke='{color}' stroke-dasharray='2 1'/>"
}

fn draw_withdrawal(x: Int, y: Int, label: Str) -> Html {
  "<circle cx='{x + 5}' cy='{y + 5}' r='3.5' fill='{withdrawal_color}' stroke='#fff'><title>{label}</title></circle>"
}

// The walks are this shift's, and the withdrawals are all of those so far.
fn draw_crews(history: History) -> List<Html> {
  terrain = history.scenario.terrain
  var marks = List<Html>()
  if history.logs.last() is some(logs) {
    for log in logs {
      marks.push(draw_walk(terrain, log.track, "#fff"))
      if log.ending.outcome is :withdrew {
        marks.push(draw_walk(terrain, log.ending.walk_back, withdrawal_color))
      }
    }
  }

  for each in history.withdrawals() {
    label = "{each.crew} withdrew in minute {each.left.minute}"
    marks.push(draw_withdrawal(each.left.x * 10, each.left.y * 10, label))
  }

  marks
}

fn swatch(color: Str) -> Html { "<rect width='10' height='10' fill='{color}'/>" }

fn draw_key() -> List<Html> {
  entries: List<(Html, Text)> = [
    (swatch(color_of(:grass)), "grass"),
    (swatch(color_of(:brush)), "brush"),
    (swatch(color_of(:timber)), "timber"),
    (swatch(color_of(:bare)), "bare"),
    (swatch(color_of(:water)), "water"),
    (swatch(color_of(:safety_zone)), "safety zone"),
    (swatch(just_burned_color), "just burned"),
    (swatch(burned_color), "burned earlier"),
    (swatch(cleared_color), "cleared"),
    (draw_home(0, 0, false), "home saved"),
    (draw_home(0, 0, true), "home lost"),
    (draw_withdrawal(0, 0, "withdrawal"), "withdrawal"),
  ]

  var key = List<Html>()
  for i, (symbol, label) in entries {
    key.push(
      "<g transform='translate({i % 6 * 79} {i / 6 * 16})'>{symbol}<text x='14' y='8'>{label}</text></g>"
    )
  }

  key
}
