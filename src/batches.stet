// A batch is those of a symbol's objects that differ only in id and geometry. They fare alike in
// any insert, so each insert's work is done once for a batch, and not for each of its objects.
import ./drawing { Object }

// Batches are numbered in the order of their first objects.
pub data Batches {
  form_by_batch: List<Object>,          // What its objects have in common.
  positions_by_batch: List<List<Int>>,  // Where its objects are in the symbol.
  batch_by_object: List<Int>,
}

pub fn form_of(object: Object) -> Object { Object { ..object, id: "", geometry: "" } }

// Each object is in a batch that has its form, and no batch is empty.
pub spec fn Batches.divide(self, objects: [Object]) -> Bool {
  @batch_by_object.size == objects.size
    and (every at, object in objects {
      @form_by_batch.get(@batch_by_object[at]) == form_of(object)
    })
    and every batch in 0..@form_by_batch.size { @batch_by_object.has(batch) }
}

pub fn batches_of(objects: [Object]) -> Batches {
  claim result.divide(objects)

  var forms = Set<Object>(), batch_by_object = List<Int>()
  for done, object in objects {
    invariant batch_by_object.size == done and every at, batch in batch_by_object {
      0 <= batch < forms.size and forms.key_at(batch) == form_of(objects[at])
    }

    invariant every batch in 0..forms.size { batch_by_object.has(batch) }

    form = form_of(object)
    batch = forms.position(form) else forms.size
    if batch == forms.size { forms.put(form) }
    batch_by_object.push(batch)
  }

  var positions_by_batch = List.filled(forms.size, List<Int>())
  for at, batch in batch_by_object { positions_by_batch[batch].push(at) }

  Batches { form_by_batch: forms.into_list(), positions_by_batch, batch_by_object }
}
