import ./geometry/fractions { gabriel, relative_neighborhood }

test "a pair can be set, changed and dropped from either end" {
  var table = LinkTable()
  table.set(3, 1, gabriel)
  table.set(0, 2, Setting(3, 2))
  table.set(1, 3, relative_neighborhood)
  expect table.get(3, 1) == relative_neighborhood and table.get(1, 2) is none
  expect table.links(gabriel).map(link => "{link.a}-{link.b}") == ["0-2", "1-3"]
  expect table.links(Setting(7, 4)) == [Link { a: 1, b: 3, last_setting: relative_neighborhood }]

  table.set(2, 0, none)
  expect table.get(0, 2) is none and table.links(gabriel).size == 1
}
