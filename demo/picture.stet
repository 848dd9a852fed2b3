// Prints an SVG of two towns and the countryside around them, at three settings.

import markup
import neighbors { Point, Setting, Skeleton, gabriel, relative_neighborhood }
import random

const side = 1000
const margin = 40

fn landscape() -> List<Point> {
  var rng = random.new(5), points = List<Point>()
  for (x, y, reach, count) in [(500, 500, 500, 70), (270, 300, 130, 60), (720, 700, 170, 70)] {
    for _ in 0..count {
      points.push(Point(x + rng.between(-reach, reach), y + rng.between(-reach, reach)))
    }
  }

  points
}

// Links that a wider setting would remove are drawn in orange.
fn panel(skeleton: Skeleton, setting: Setting, title: Str, column: Int) -> Html {
  var shapes = List<Html>()
  for link in skeleton.links(setting) {
    (a, b) = (skeleton.points[link.a], skeleton.points[link.b])
    color = if link.last_setting == relative_neighborhood { "steelblue" } else { "darkorange" }
    shapes.push("<line x1='{a.x}' y1='{a.y}' x2='{b.x}' y2='{b.y}' stroke='{color}'/>")
  }

  for point in skeleton.points { shapes.push("<circle cx='{point.x}' cy='{point.y}' r='5'/>") }
  shapes.push(
    "<text x='{side / 2}' y='{side + 60}' text-anchor='middle'>{title} ({setting})</text>"
  )
  "<g transform='translate({margin + column * (side + 2 * margin)} {margin})'>{shapes}</g>"
}

fn picture() -> Html {
  skeleton = Skeleton(landscape())
  panels: List<Html> = [
    panel(skeleton, gabriel, "Gabriel", 0),
    panel(skeleton, Setting(3, 2), "In between", 1),
    panel(skeleton, relative_neighborhood, "Relative neighborhood", 2),
  ]

  """
    <svg xmlns="http://www.w3.org/2000/svg" viewBox="0 0 {3 * (side + 2 * margin)} {side + 140}">
    <rect width="100%" height="100%" fill="white"/>
    <g stroke-width="4" font-family="sans-serif" font-size="44">{panels}</g>
    </svg>
    """
}

fn main() { Console.print(picture().xml()) }

expect picture().text().count("<circle") == 3 * 200
