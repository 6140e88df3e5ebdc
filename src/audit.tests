import ./drawing_reader { read_drawing }

const original = """
  layer A color=red
  layer B
  layer C
  symbol Inner
    object 3 arc layer=B : 1,1
  end
  symbol Outer
    insert 2 Inner layer=0 : 2,2
  end
  insert 1 Outer layer=A : 0,0
  object 4 line layer=C : 5,5
  sheet S hides=A
  """

fn check_edit(from: Str, to: Str) {
  check_prints_the_same(read_drawing(original), read_drawing(original.replace(from, to)))
}

test "names of layers and symbols may change, and so may where a style comes from" {
  check_edit("A", "Z")
  check_edit("Inner", "Renamed")
  check_edit("layer=B", "layer=0 color=white")
}

test "any change to what's printed is found, at any depth" {
  expect check_edit("sheet S", "sheet T") fails Difference.sheets
  expect check_edit("object 3", "# ") fails Difference.object_count
  expect check_edit("1,1", "1,1 ") fails Difference.object("3")
  expect check_edit("2,2", "2,3") fails Difference.object("2")
  expect check_edit("arc", "line") fails Difference.object("3")
  expect check_edit("object 3", "object 9") fails Difference.object("3")
  expect check_edit("insert 2", "object 2") fails Difference.object("2")
  expect check_edit("hides=A", "hides=A,C") fails Difference.visibility("4")
  expect check_edit("hides=A", "") fails Difference.visibility("1")
  expect check_edit("layer=B", "layer=0") fails Difference.style("3")
}

test "an object that's hidden only by its insert can't share a layer with one that's shown" {
  expect check_edit("layer=C", "layer=B") fails Difference.shares_layer("3")
}
