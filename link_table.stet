// Keeps the last setting of each pair that's linked at any setting. In one long list, changing a
// link would move all those after it, and a list for each point takes three times as long to read.

import sorted { SortedMap }
import ./geometry/fractions { Setting }
import ./neighbors { Link }

// A key has the pair's lower index first.
pub type LinkTable { last_settings: SortedMap<(Size, Size), Setting> }
  claim @last_settings.is_valid()

pub fn LinkTable.new() -> LinkTable {
  claim every a: Size {
    every b: Size { result.get(a, b) is none }
  }

  LinkTable { last_settings: SortedMap.new() }
}

// The last setting of a pair, given in either order, or none if it has no link.
pub fn LinkTable.get(self, a: Size, b: Size) -> Setting? { @last_settings.get(key(a, b)) }

pub fn LinkTable.set(edit self, a: Size, b: Size, last: Setting?) {
  claim every x: Size {
    every y: Size {
      @get(x, y) == if key(x, y) == key(a, b) { last } else { (old self).get(x, y) }
    }
  }

  match last {
    some(setting) => _ = @last_settings.put(key(a, b), setting)
    none => _ = @last_settings.remove(key(a, b))
  }
}

// The links that are there at a setting, in order.
pub fn LinkTable.links(self, setting: Setting) -> List<Link> {
  claim never panics
  claim terminates

  var links = List<Link>()
  links.reserve(@last_settings.size)
  for entry in @last_settings.iter() {
    if not setting.is_wider_than(entry.value) {
      links.push(Link { a: entry.key.0, b: entry.key.1, last_setting: entry.value })
    }
  }

  links
}

fn key(a: Size, b: Size) -> (Size, Size) { (min(a, b), max(a, b)) }
