type Key = u32 where it <= 5
type Step = push(Key) | pop_up_to(Key)

test "it agrees with a plain list, in which the newest of equal keys comes first" (
  steps: List<Step>,
) {
  var queue = BucketQueue<Int>.new(), model = List<(Key, Int)>()
  for item, step in steps {
    match step {
      :push(key) => {
        queue.push(key, item)
        model.push((key, item))
        model.sort_by(((each_key, each_item)) => (-Int(each_key), each_item))
      }
      :pop_up_to(limit) => {
        is_due = model.last() is some((key, _)) and key <= limit
        expect queue.pop_up_to(limit) == if is_due { model.pop()?.1 } else { none }
      }
    }

    expect queue.lowest_key() == model.last()?.0
  }
}
