// Plans footpaths between a few villages, and says why some pairs don't get one.

import neighbors { Point, Setting, Skeleton, gabriel, relative_neighborhood }

const names: List<Text> = ["Ash", "Birch", "Cedar", "Dell", "Elm"]

fn describe(villages: Skeleton, a: Size, b: Size, setting: Setting) -> Text {
  match villages.explain(a, b, setting) {
    :linked(link) => "is linked up to {link.last_setting}"
    :blocked(refusal) => {
      when = if refusal.last_setting is some(last) { "past {last}" } else { "at every setting" }
      "is blocked by {names[refusal.blocker]} {when}"
    }
  }
}

fn main() {
  villages = Skeleton([Point(0, 0), Point(10, 0), Point(5, 6), Point(15, 8), Point(20, 0)])
  halfway = Setting(3, 2)

  for setting in [gabriel, halfway, relative_neighborhood] {
    paths = villages.links(setting).map(link => "{names[link.a]}-{names[link.b]}")
    Console.print("At {setting}: {paths.join(" ")}")
  }

  for other in 1..names.size {
    Console.print("Ash-{names[other]} {describe(villages, 0, other, halfway)}")
  }
}
