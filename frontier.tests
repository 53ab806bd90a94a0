// Keys are made of two parts, so that they fall in the same bucket, in others, and past the last.
data Key { thousands: Thousands, ones: u8 }
type Thousands = Int where 0 <= it <= 20
type Step = push(Key) | pop(Key) | pop_any | reset(Key)
type SmallShift = Int where 0 <= it <= 3

fn Key.value(self) -> Int { 1000 * @thousands + @ones }

test "a frontier agrees with a plain list" (steps: List<Step>, shift: SmallShift) {
  // Each entry's distance is its key, and its junction is the step that pushed it.
  var frontier = Frontier { shift, distant: Heap() }, model = List<Open>()
  for number, step in steps {
    match step {
      :push(key) => {
        open = Open { distance: key.value(), junction: u32(number) }
        frontier.push(key.value(), open)
        model.push(open)
      }
      :pop(limit) => pop_both(edit frontier, edit model, limit.value())
      :pop_any => pop_both(edit frontier, edit model, Int.max_value())
      :reset(base) => {
        frontier.reset(base.value())
        model.clear()
      }
    }

    var held = List<Open>()
    frontier.list(edit held)
    expect held.sorted_by(open => open.junction) == model
  }
}

fn pop_both(edit frontier: Frontier, edit model: List<Open>, limit: Int) {
  if frontier.pop(limit) is some(open) {
    model.remove(model.find(open) else panic("it was never pushed, or was popped twice"))
  } else {
    expect model.all(open => open.distance > limit)
  }
}

test "keys come out in order, to within a bucket" (keys: List<Key>, shift: SmallShift) {
  var frontier = Frontier { shift, distant: Heap() }
  for key in keys {
    frontier.push(key.value(), Open { distance: key.value(), junction: 0 })
  }

  for key in keys.map(key => key.value()).sorted() {
    expect frontier.pop(Int.max_value()) is some(open) and (open.distance - key).abs() < 1 << shift
  }
}

test "a pop stops at the limit" {
  var frontier = Frontier { shift: 0, distant: Heap() }
  key = each(7, max_buckets - 1, max_buckets, 1 << 40)
  frontier.push(key, Open { distance: 1, junction: 2 })
  expect frontier.pop(key - 1) is none
  expect frontier.pop(key) == Open { distance: 1, junction: 2 }
}
