import ../machine { Time }

type Step = push(Edge) | pop
type SmallDepth = Int where 1 <= it <= 5

fn edge_at(at: Time) -> Edge { Edge { at, beam: :side, change: :darkened } }

test "the queue agrees with a plain list" (depth: SmallDepth, steps: List<Step>) {
  var queue = EdgeQueue(depth), model = List<Edge>(), has_lost_one = false
  for step in steps {
    match step {
      :push(edge) => {
        queue.push(edge)
        if model.size < depth { model.push(edge) } else { has_lost_one = true }
      }
      :pop => {
        expect queue.pop() == model.first()
        if not model.is_empty() { _ = model.remove(0) }
      }
    }

    expect queue.size == model.size and queue.has_overflowed == has_lost_one
  }
}

test "the deepest queue fills across the end of the ring, and drops only the extra edge" {
  var queue = EdgeQueue(256)
  for at in 0..100 {
    queue.push(edge_at(at))
    _ = queue.pop()
  }

  for at in 0..256 { queue.push(edge_at(at)) }
  expect not queue.has_overflowed
  queue.push(edge_at(256))
  for at in 0..256 { expect queue.pop() == edge_at(at) }
  expect queue.pop() is none and queue.has_overflowed
}
