import random
import sim
import ./drawing_reader { read_drawing }
import ./standard { read_standard }

fn survey_of(drawing_text: Str, rules: Str) -> Survey {
  standard = read_standard("layer A\nlayer B\nreview R\n{rules}")
  survey_drawing(read_drawing("{drawing_text}\nsheet All\n"), standard)
}

fn Survey.verdict_at(self, path: [Int]) -> Verdict {
  var number = @top_level[path[0]]
  for position in path[1..] {
    :insert(symbol) = @placements[number].content else panic("only an insert holds objects")
    batch = @batches[symbol].batch_by_object[position]
    number = @placements[number].placement_by_batch[batch]
  }

  @placements[number].verdict
}

const bathroom = """
  layer Louças color=cyan
  symbol Tap
    object 1 Arc layer=0 :
  end
  symbol Sink
    insert 1 Tap layer=0 :
  end
  insert 1 Sink layer=Louças :
  insert 2 Tap layer=Louças :
  """

test "rules see the layer and style that an object inherits" {
  survey = survey_of(bathroom, "rule layer=LOU?AS color=cyan kind=arc -> A\nrule kind=insert -> B")
  expect survey.verdict_at([0, 0, 0]) == :mapped("A") and survey.verdict_at([0, 0]) == :mapped("B")
}

test "a symbol condition covers the insert and all that's inside it" {
  survey = survey_of(bathroom, "rule symbol=s* -> A\nrule symbol!=s* -> B")
  expect survey.verdict_at([0]) == :mapped("A") and survey.verdict_at([0, 0, 0]) == :mapped("A")
  expect survey.verdict_at([1]) == :mapped("B") and survey.verdict_at([1, 0]) == :mapped("B")
}

test "symbols that double at each of 100 levels aren't flattened" {
  var text = "symbol S0\nobject 1 line layer=0 :\nend\ninsert 1 S100 layer=0 :\n"
  for level in 0..100 {
    text += "symbol S{level + 1}\ninsert 1 S{level} layer=0 :\ninsert 2 S{level} layer=0 :\nend\n"
  }

  expect survey_of(text, "rule symbol=* -> A").placements.size == 102
}

test "symbols aren't flattened when a rule lists them by name" {
  var text = "symbol P0\nend\nsymbol Q0\nend\ninsert 1 P10 layer=0 :\n"
  for level in 0..10 {
    inserts = "insert 1 P{level} layer=0 :\ninsert 2 Q{level} layer=0 :\n"
    text += "symbol P{level + 1}\n{inserts}end\nsymbol Q{level + 1}\n{inserts}end\n"
  }

  names = List.filled_by(11, level => "P{level}").join(",")
  expect survey_of(text, "rule symbol={names} -> A").placements.size == 21
}

// Here a symbol's inserts all print alike, so they can only differ in which conditions hold.
test "a symbol is looked into once for each way that the rules can see it" (seed: u64) {
  var rng = random.new(seed), text = "insert 1 S7 layer=0 :\n"
  numbers = List.filled_by(8, n => n)
  inner = numbers.map(n => rng.sample(numbers[..n], min(n, 3)))
  for n in numbers {
    text += "symbol S{n}\n{inner[n].map(m => "insert {m} S{m} layer=0 :\n").join("")}end\n"
  }

  var chains: List<List<Int>> = [[7]], views = Set<(Int, List<Bool>)>()
  lists = List.filled_by(2, _ => rng.sample(numbers, rng.between(1, 5)))
  while chains.pop() is some(chain) {
    views.add((chain[0], lists.map(list => list.any(n => chain.has(n)))))
    for next in inner[chain[0]] { chains.push([next] + chain) }
  }

  names = lists.map(list => list.map(n => "S{n}").join(","))
  rules = "rule symbol={names[0]} -> A\nrule symbol!={names[1]} -> B"
  expect survey_of(text, rules).placements.size == views.size
}

// What a survey holds is what it takes to copy it. Here each of 200 layers has an insert.
fn bytes_in_survey(rules: Str) -> Int {
  lines = List.filled_by(200, n => "layer L{n}\ninsert {n} S layer=L{n} :\n")
  var surveys: List<Survey> = [
    survey_of(lines.join("") + "symbol S\nobject 1 line layer=0 :\nend", rules),
  ]
  sim.bytes_allocated(() => surveys.push(surveys[0]))
}

fn other_names(count: Size) -> Text { List.filled_by(count, n => ",other{n}").join("") }

test "a long rule isn't kept again for each conflict" {
  expect 0 < bytes_in_survey("rule -> A\nrule symbol=S{other_names(2000)} -> B") < 1_000_000
}

test "the memory that an object takes doesn't depend on how long the rules are" {
  condition = each("layer", "kind", "symbol", "color", "linetype") + each("=*", "!=x")
  rest = " -> A\nrule -> " + each("A", "B")
  expect bytes_in_survey("rule {condition}{other_names(100)}{rest}")
    == bytes_in_survey("rule {condition}{rest}")
}

test "a status line can ask about a symbol that no rule mentions" {
  survey = survey_of(bathroom, "rule -> A\nstatus symbol=sink kind=arc -> -D")
  expect survey.verdict_at([0, 0, 0]) == :mapped("A-D")
  expect survey.verdict_at([0, 0]) == :mapped("A") and survey.verdict_at([1, 0]) == :mapped("A")
}

test "the nearest status wins, even inside an insert whose status lines conflict" {
  survey =
    survey_of(bathroom, "rule -> A\nstatus symbol!=tap -> -D\nstatus symbol=sink kind=insert -> -N")
  expect survey.verdict_at([0]) is :conflict(_) and survey.verdict_at([0, 0, 0]) == :mapped("A-N")
}

test "a symbol is looked into once for a status, however many lines give it" {
  layers = List.filled_by(50, n => "layer L{n}\ninsert {n} S layer=L{n} :\n").join("")
  lines = List.filled_by(50, n => "status layer=L{n} -> -D\n").join("")
  text = layers + "layer Tag\nsymbol S\nobject 1 text layer=Tag :\nend"
  expect survey_of(text, lines + "rule -> A").placements.size == 51
}
