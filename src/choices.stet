// The ways to write an object so that it lands on its new layer and still prints as it did. One
// line of a symbol serves many inserts, so the more ways there are, the fewer symbols are copied.
import ./appearance { Appearance, appearance_of }
import ./drawing { Content, Layer, Object, layer_zero }
import ./style { Properties, Property, Setting, Style }

// What one placed object has to become, and its surroundings in the new drawing.
pub data Goal { wanted: read Appearance, layer_style: read Style, outer: read Appearance }

// Any combination will do. In each list, the best comes first.
pub data Choices { content: Content, layers: List<Text>, settings: Properties<List<Setting>> }

spec fn gives_layer(layer: Text, goal: Goal) -> Bool {
  goal.wanted.layer == if layer == "0" { goal.outer.layer } else { layer }
}

spec fn gives_style(setting: Setting, property: Property, goal: Goal) -> Bool {
  goal.wanted.style.get(property) == match setting {
    :by_layer => goal.layer_style.get(property)
    :by_block => goal.outer.style.get(property)
    :own(value) => value
  }
}

spec fn all_give_style(settings: [Setting], property: Property, goal: Goal) -> Bool {
  settings.size > 0 and every setting in settings { gives_style(setting, property, goal) }
}

pub spec fn reaches(line: Object, goal: Goal) -> Bool {
  opaque
  gives_layer(line.layer, goal)
    and gives_style(line.settings.color, :color, goal)
    and gives_style(line.settings.linetype, :linetype, goal)
    and gives_style(line.settings.weight, :weight, goal)
}

pub spec fn Choices.reach(self, goal: Goal) -> Bool {
  opaque
  @layers.size > 0
    and every layer in @layers { gives_layer(layer, goal) }
    and all_give_style(@settings.color, :color, goal)
    and all_give_style(@settings.linetype, :linetype, goal)
    and all_give_style(@settings.weight, :weight, goal)
}

// `content` is the object's own, except that an insert may now name a copy of its symbol.
pub fn choices_for(object: Object, content: Content, goal: Goal) -> Choices {
  claim result.content == content
  claim if goal.wanted.layer != layer_zero { result.reach(goal) }

  layers: List<Text> = if goal.wanted.layer != goal.outer.layer {
    [goal.wanted.layer]
  } else if object.layer == layer_zero {
    [layer_zero, goal.wanted.layer]
  } else {
    [goal.wanted.layer, layer_zero]
  }

  settings = Properties {
    color: setting_choices(object, :color, goal),
    linetype: setting_choices(object, :linetype, goal),
    weight: setting_choices(object, :weight, goal),
  }

  Choices { content, layers, settings }
}

fn setting_choices(object: Object, property: Property, goal: Goal) -> List<Setting> {
  claim all_give_style(result, property, goal)

  wanted = goal.wanted.style.get(property)
  of_layer = goal.layer_style.get(property)
  of_insert = goal.outer.style.get(property)
  original = object.settings.get(property)
  if original is not :by_layer and original.resolve(of_layer, of_insert) == wanted {
    return [original]
  }

  var settings = List<Setting>()
  if of_layer == wanted { settings.push(:by_layer) }

  // An object that took its style from its insert's layer can go on following the insert. For any
  // other, a match with the insert is a coincidence.
  follows_insert = object.layer == layer_zero and goal.outer.layer != layer_zero
  if follows_insert and of_insert == wanted { settings.push(:by_block) }
  settings.push(:own(wanted))
  settings
}

// Says whether one line can serve both.
pub fn Choices.overlaps(self, other: Choices) -> Bool {
  @content == other.content
    and overlap(@layers, other.layers)
    and overlap(@settings.color, other.settings.color)
    and overlap(@settings.linetype, other.settings.linetype)
    and overlap(@settings.weight, other.settings.weight)
}

pub fn Choices.shared_with(self, other: Choices) -> Choices {
  claim result.content == @content
  claim every goal: Goal {
    if @overlaps(other) and (@reach(goal) or other.reach(goal)) { result.reach(goal) }
  }

  settings = Properties {
    color: common(@settings.color, other.settings.color),
    linetype: common(@settings.linetype, other.settings.linetype),
    weight: common(@settings.weight, other.settings.weight),
  }

  Choices { content: @content, layers: common(@layers, other.layers), settings }
}

fn overlap<T: Equal>(ours: [T], theirs: [T]) -> Bool { ours.any(item => theirs.has(item)) }

fn common<T: Equal + Copy>(ours: [T], theirs: [T]) -> List<T> {
  ours.filter(item => theirs.has(item))
}

pub fn Choices.rewrite(self, object: Object) -> Object {
  claim result.id == object.id and result.geometry == object.geometry and result.content == @content
  claim every goal: Goal {
    if @reach(goal) { reaches(result, goal) }
  }

  settings = Properties {
    color: @settings.color[0],
    linetype: @settings.linetype[0],
    weight: @settings.weight[0],
  }

  Object { ..object, content: @content, layer: @layers[0], settings }
}

// A rewritten object prints as it should, if its new layer is hidden on the same sheets as it was,
// and its insert on no others.
pub proof fn prints_as_wanted(
  object: Object,
  choices: Choices,
  goal: Goal,
  layers: Map<Text, Layer>,
) {
  require choices.reach(goal)
  require layers.get(goal.wanted.layer) is some(layer)
    and layer.style == goal.layer_style
    and layer.hidden_on == goal.wanted.hidden_on
  require goal.outer.hidden_on.size == goal.wanted.hidden_on.size
  require every sheet, is_hidden in goal.outer.hidden_on {
    if is_hidden { goal.wanted.hidden_on[sheet] }
  }

  claim if appearance_of(choices.rewrite(object), goal.outer, layers) returns printed {
    printed == goal.wanted
  }
}
