// Compares two drawings as they print. It knows nothing of how one was made from the other.
import ./appearance { Appearance, appearance_of }
import ./drawing { Drawing, HiddenOn, Object }

// Each case but the first two holds an object's id.
pub type Difference =
  | sheets
  | object_count
  | object(Text)
  | visibility(Text)
  | style(Text)
  | shares_layer(Text)  // With an object that's on other sheets.

// An insert, as it is in each drawing.
data InsertPair { symbol: Text, new_symbol: Text, outer: Appearance, new_outer: Appearance }

type Audit {
  original: read Drawing,
  converted: read Drawing,
  inserts: Set<InsertPair> = Set(),
  hidden_by_layer: Map<Text, HiddenOn> = Map(),  // Of the first object found on each new layer.
}

pub fn check_prints_the_same(original: Drawing, converted: Drawing) {
  if original.sheets != converted.sheets { fail Difference.sheets }

  var audit = Audit { original, converted }, done = 0
  top_level = appearance.top_level(original.sheets.size)
  audit.compare(original.objects, converted.objects, top_level, top_level)
  while done < audit.inserts.size {
    pair = copy audit.inserts.key_at(done)
    members = original.symbols[pair.symbol]
    audit.compare(members, converted.symbols[pair.new_symbol], pair.outer, pair.new_outer)
    done += 1
  }
}

fn Audit.compare(
  edit self,
  objects: [Object],
  new_objects: [Object],
  outer: Appearance,
  new_outer: Appearance,
) {
  if objects.size != new_objects.size { fail Difference.object_count }

  for index, object in objects {
    new_object = new_objects[index]
    id = object.id
    if new_object.id != id or new_object.geometry != object.geometry { fail Difference.object(id) }

    before = appearance_of(object, outer, @original.layers)
    after = appearance_of(new_object, new_outer, @converted.layers)
    if after.hidden_on != before.hidden_on { fail Difference.visibility(id) }
    if after.style != before.style { fail Difference.style(id) }
    if @hidden_by_layer.get_or_insert(after.layer, after.hidden_on) != after.hidden_on {
      fail Difference.shares_layer(id)
    }

    if object.content is :insert(symbol) and new_object.content is :insert(new_symbol) {
      @inserts.put(InsertPair { symbol, new_symbol, outer: before, new_outer: after })
    } else if new_object.content != object.content {
      fail Difference.object(id)
    }
  }
}
