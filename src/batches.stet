// A batch is those of a symbol's objects that differ only in id and geometry. They fare alike in
// any insert, so each insert's work is done once for a batch, and not for each of its objects.
import ./drawing { Object }

// Batches are numbered in the order of their first objects.
pub data Batches {
  forms: List<Object>,         // For each batch, what its objects have in common.
  positions: List<List<Int>>,  // For each batch, where its objects are in the symbol.
  numbers: List<Int>,          // For each object, its batch.
}

pub fn form_of(object: Object) -> Object { Object { ..object, id: "", geometry: "" } }

// Each object is in a batch that has its form, and no batch is empty.
pub spec fn Batches.divide(self, objects: [Object]) -> Bool {
  @numbers.size == objects.size
    and (every at, object in objects { @forms.get(@numbers[at]) == form_of(object) })
    and every batch in 0..@forms.size { @numbers.has(batch) }
}

pub fn batches_of(objects: [Object]) -> Batches {
  claim result.divide(objects)

  var forms = Set<Object>(), numbers = List<Int>()
  for done, object in objects {
    invariant numbers.size == done and every at, batch in numbers {
      0 <= batch < forms.size and forms.key_at(batch) == form_of(objects[at])
    }

    invariant every batch in 0..forms.size { numbers.has(batch) }

    form = form_of(object)
    number = forms.position(form) else forms.size
    if number == forms.size { forms.put(form) }
    numbers.push(number)
  }

  var positions = List.filled(forms.size, List<Int>())
  for at, number in numbers { positions[number].push(at) }

  Batches { forms: forms.into_list(), positions, numbers }
}
