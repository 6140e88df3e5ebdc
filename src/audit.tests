import ./drawing_reader { read_drawing }
import ./standard { read_standard }
import ./survey { survey_drawing }

const original = """
  layer A color=red linetype=dashed weight=0.50
  layer B
  layer C
  symbol Inner
    object 3 arc layer=B : 1,1
  end
  symbol Outer
    insert 2 Inner layer=0 : 2,2
  end
  insert 1 Outer layer=A : 0,0
  object 4 line layer=C : 5,5
  object 5 text layer=C : 6,6
  object 6 spline layer=B : 7,7
  sheet S hides=A
  """

// Object 5 has conflicting rules, and object 6 has none.
const client = """
  layer DOOR color=red linetype=dashed weight=0.50
  layer WALL
  layer Wall-C
  layer NOTE
  review CHECK
  suffixes -A -B -C
  rule kind=insert -> DOOR
  rule kind=arc -> WALL
  rule layer=C -> WALL
  rule kind=text -> NOTE
  """

const delivered = """
  layer DOOR color=red linetype=dashed weight=0.50
  layer WALL color=white
  layer WALL-A
  layer CHECK
  symbol Inner
    object 3 arc layer=WALL-A : 1,1
  end
  symbol Outer
    insert 2 Inner layer=0 : 2,2
  end
  insert 1 Outer layer=DOOR : 0,0
  object 4 line layer=WALL : 5,5
  object 5 text layer=CHECK : 6,6
  object 6 spline layer=CHECK : 7,7
  sheet S hides=DOOR
  """

fn check_edit(from: Str, to: Str) {
  expect delivered.contains(from)
  drawing = read_drawing(original)
  standard = read_standard(client)
  edited = read_drawing(delivered.replace(from, to))
  check_conversion(drawing, survey_drawing(drawing, standard.rules), standard, edited)
}

test "suffixes and symbols' names are free, and so is where a style comes from" {
  check_edit("WALL-A", "WALL-B")
  check_edit("CHECK", each("CHECK-A", "CHECK-12"))
  check_edit("Inner", "Renamed")
  check_edit("layer=0", "layer=DOOR color=byblock linetype=dashed")
}

test "any change to what's printed is found, at any depth" {
  expect check_edit("sheet S", "sheet T") fails Difference.sheets
  expect check_edit("object 3", "# ") fails Difference.object_count
  expect check_edit("1,1", "1,1\nobject 7 arc layer=0 :") fails Difference.object_count
  expect check_edit("1,1", "1,1 ") fails Difference.object("3")
  expect check_edit("2,2", "2,3") fails Difference.object("2")
  expect check_edit("arc", "line") fails Difference.object("3")
  expect check_edit("object 3", "object 9") fails Difference.object("3")
  expect check_edit("insert 2", "object 2") fails Difference.object("2")
  expect check_edit("object 4 line", "insert 4 Inner") fails Difference.object("4")
  expect check_edit("hides=DOOR", "hides=DOOR,WALL") fails Difference.visibility("4")
  expect check_edit("hides=DOOR", "") fails Difference.visibility("1")
  expect check_edit("layer=WALL-A", "layer=0") fails Difference.style("3")
}

test "a change to any one property is found, whether it's set or inherited" {
  property = each("color", "linetype", "weight")
  expect check_edit(": 5,5", "{property}=1 : 5,5") fails Difference.style("4")
  expect check_edit(": 2,2", "{property}=1 : 2,2") fails Difference.style("2")
  expect check_edit(": 1,1", "{property}=byblock : 1,1") fails Difference.style("3")
  expect check_edit("layer WALL-A", "layer WALL-A {property}=1") fails Difference.style("3")
}

test "an object that's hidden only by its insert can't share a layer with one that's shown" {
  expect check_edit("layer=WALL-A", "layer=WALL") fails Difference.shares_layer("3")
}

test "objects for review and classified objects are kept apart" {
  expect check_edit("text layer=CHECK", "text layer=WALL") fails Difference.shares_layer("5")
  expect check_edit("spline layer=CHECK", "spline layer=WALL") fails Difference.shares_layer("6")
  expect check_edit("line layer=WALL", "line layer=CHECK") fails Difference.shares_layer("5")
}

test "a layer is the one that the rules name, plain or with a permitted suffix" {
  (right, wrong) = each(
    ("CHECK", "NOTE"),
    ("CHECK", "0"),
    ("CHECK", "CHECK-"),
    ("CHECK", "CHECK-1X"),
    ("CHECK", "CHECK12"),
    ("WALL-A", "NOTE-A"),
    ("WALL-A", "CHECK-A"),
    ("WALL-A", "WALL-Z"),
    ("WALL-A", "WALL-A-B"),
    ("WALL-A", "WALL-2"),  // Only the review layer takes numbers.
    ("WALL-A", "WALL-C"),  // This spells another of the client's layers.
  )
  expect check_edit(right, wrong) fails Difference.wrong_layer(wrong)
}

test "a layer that holds nothing isn't delivered" {
  expect check_edit("sheet S", "layer NOTE\nsheet S") fails Difference.unused_layer("NOTE")
}

test "a layer has the client's style, even if its objects override it" {
  expect check_edit(
    "layer WALL-A\nlayer CHECK\nsymbol Inner\n  object 3 arc",
    "layer WALL-A color=red\nlayer CHECK\nsymbol Inner\n  object 3 arc color=white",
  ) fails Difference.layer_style("WALL-A")
}
