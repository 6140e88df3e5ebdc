import ./drawing_reader { read_drawing }
import ./layer_plan { TooFewSuffixes }
import ./standard { read_standard }

fn report_of(drawing_text: Str, suffixes: Str) -> Text {
  original = read_drawing(drawing_text)
  standard = read_standard("""
    layer A
    layer B
    rule kind=line,insert -> A
    rule kind=text,line color=blue -> B
    rule kind=arc -> B
    review R color=blue
    suffixes {suffixes}
    """)
  found = survey.survey_drawing(original, standard)
  converted = conversion.convert(original, found, standard) catch TooFewSuffixes { unnamed } {
    return explain_shortage(unnamed, original, found, standard)
  }

  write_report(original, found, standard, converted)
}

const busy_drawing = """
  layer Plain
  layer "Old work"
  layer Blue color=blue
  symbol Door
    object 1 arc layer=0 color=byblock :
  end
  symbol Spare
  end
  insert 1 Door layer=Plain :
  insert 2 Door layer="Old work" color=red :
  insert 3 Door layer="Old work" color=red :
  object 4 line layer=Blue :
  object 5 spline layer=Blue :
  object 6 text layer=Blue linetype=continuous :
  sheet "New work" hides="Old work"

  """

test "the report lists all that needs a person's attention" {
  expect report_of(busy_drawing, "-X") == """
    Checked 1 sheet: the same objects, geometry and styles as before.

    Layers:
      LAYER  FROM        HIDDEN ON
      A      Plain       -
      A-X    "Old work"  "New work"
      B      Blue        -
             Plain
      B-X    "Old work"  "New work"
      R      Blue        -

    Conflicting rules:
      Blue -> R: line matches A (line 3), B (line 4)
        4

    Unclassified objects:
      Blue -> R: spline matches no rule
        5

    Style overrides:
      "Old work" -> A-X: color=red (kept)
        2 3
      Blue -> B: color=blue (added), linetype=continuous (kept)
        6
      "Old work" -> B-X: color=red (inherited)
        Door_2/1

    Duplicated symbols:
      SYMBOL  VERSION  INSERTED ON
      Door    Door     A
      Door    Door_2   A-X

    Unused symbols, left out:
      SYMBOL
      Spare

    """
}

test "a shortage of suffixes is explained for each layer" {
  expect report_of(busy_drawing, "") == """
    A needs 1 more suffix, for 2 groups that are on different sheets:
      GROUP  FROM        HIDDEN ON
      1      Plain       -
      2      "Old work"  "New work"
    B needs 1 more suffix, for 2 groups that are on different sheets:
      GROUP  FROM        HIDDEN ON
      1      Blue        -
             Plain
      2      "Old work"  "New work"

    """
}

test "a shortage says how many more suffixes are needed" {
  text = busy_drawing + "layer Roof\nobject 7 line layer=Roof :\nsheet Floor hides=Roof\n"
  expect report_of(text, "").starts_with("A needs 2 more suffixes, for 3 groups")
  expect report_of(text, "-X").starts_with("A needs 1 more suffix, for 3 groups")
  expect report_of(text, "-X -Y").starts_with("Checked 2 sheets")
}

test "an id or a symbol with a slash isn't mistaken for another object" {
  text = """
    symbol S
      object 1 spline layer=0 :
      object T/1 spline layer=0 :
    end
    symbol S/T
      object 1 spline layer=0 :
    end
    object S/1 spline layer=0 :
    insert 1 S layer=0 :
    insert 2 S/T layer=0 :
    sheet All

    """
  expect report_of(text, "").lines().has(`    "S/1" S/1 S/"T/1" "S/T"/1`)
}

test "a symbol's objects are listed once each, in its order, after those of earlier inserts" {
  text = """
    layer P
    layer Q
    symbol S
      object 1 spline layer=0 :
      object 2 spline layer=Q :
      object 3 spline layer=Q weight=byblock :
      object 4 spline layer=Q :
    end
    insert 1 S layer=P :
    insert 2 S layer=Q :
    sheet All

    """
  expect report_of(text, "").contains("  Q -> R: spline matches no rule\n    S/2 S/3 S/4 S/1\n")
}

test "a long list of objects is wrapped, and none is dropped" {
  labels = List.filled_by(100, number => "Door/{number}")
  var listing = Listing {}
  for label in labels { listing.add(label) }
  finding = Finding { topic: :overrides, text: "finding" }
  text = findings_section(:overrides, Map.of_pairs([(finding, listing)]))
  lines = text.lines()
  expect lines.all(line => line.size <= 100)
  expect lines[2..].map(line => line.trim()).join(" ") == labels.join(" ")
}

test "a sheet that's named with a dash isn't mistaken for none" {
  text = "object 1 line layer=0 :\nsheet - hides=0\n"
  expect report_of(text, "").lines().has(`  A      0     "-"`)
}

test "layers that are hidden on different sheets never read the same" {
  marks: List<Text> = ["-", ",", " ", "\"", "a"]
  names = marks + marks.flat_map(first => marks.map(second => first + second))
  var lists: List<List<Text>> = [[]]
  for name in names {
    lists.push([name])
    for other in names { lists.push([name, other]) }
  }

  rows = lists.map(sheets => source_rows("A", Set.of(marks), sheets.map(_ => true), sheets))
  expect Set.of(rows).size == lists.size
}
