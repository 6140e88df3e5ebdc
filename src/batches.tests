import ./drawing_reader { read_drawing }

test "objects share a batch only if they differ in nothing but id and geometry" {
  objects = read_drawing("""
    layer L
    symbol line
    end
    object 1 line layer=0 : 0,0
    object 2 arc layer=0 : 0,0
    insert 3 line layer=0 : 0,0
    object 4 line layer=L : 0,0
    object 5 line layer=0 color=byblock : 0,0
    object 6 line layer=0 : 1,1
    sheet S

    """).objects
  batches = batches_of(objects)
  expect batches.batch_by_object == [0, 1, 2, 3, 4, 0]
  expect batches.positions_by_batch == [[0, 5], [1], [2], [3], [4]]
  expect batches.form_by_batch == objects[..5].map(object => form_of(object))
}
