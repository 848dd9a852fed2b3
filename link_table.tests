import ./geometry/fractions { gabriel, relative_neighborhood }

test "a pair can be set, changed and dropped from either end" {
  var table = LinkTable()
  table.set(3, 1, gabriel)
  table.set(0, 2, Setting(3, 2))
  table.set(1, 3, relative_neighborhood)
  expect table.get(3, 1) == relative_neighborhood and table.get(1, 2) is none
  expect table.links(gabriel).map(link => "{link.a}-{link.b}") == ["0-2", "1-3"]
  expect table.links(Setting(7, 4)) == [Link { a: 1, b: 3, last_setting: relative_neighborhood }]

  table.set(2, 0, none)
  expect table.get(0, 2) is none and table.links(gabriel).size == 1
}

test "blocks are split as they fill and dropped as they empty, in any order" {
  stride = each(1, 7, 7999)
  var table = LinkTable()
  for at in 0..8000 { table.set(at * stride % 8000, 8000, gabriel) }
  expect table.links(gabriel)
    == List.filled_by(8000, a => Link { a, b: 8000, last_setting: gabriel })
  expect 4 <= table.blocks.size <= 8

  for at in 0..8000 {
    expect table.get(8000, at * stride % 8000) == gabriel
    table.set(at * stride % 8000, 8000, none)
  }

  expect table == LinkTable()
}
