// The ring buffer between the edge interrupt and the main loop.
must not panic

import ../machine { Edge }

const slot_count = 256

// How many of the slots may be in use at once.
pub type Depth = Int where 1 <= it <= slot_count

pub type EdgeQueue {
  slots: [Edge; slot_count],
  head: u8 = 0,  // This wraps around with the ring.
  pub readonly depth: Depth,
  pub readonly size: Size = 0,
  pub readonly has_overflowed: Bool = false,
} where size <= depth

pub fn EdgeQueue.new(depth: Depth) -> EdgeQueue {
  claim result.size == 0 and result.depth == depth and not result.has_overflowed

  EdgeQueue { slots: [Edge { at: 0, beam: :front, change: :darkened }; slot_count], depth }
}

// The edge that has `place` others ahead of it.
pub spec fn EdgeQueue.waiting(self, place: Int) -> Edge {
  @slots[(@head + place).floor_mod(slot_count)]
}

pub spec fn EdgeQueue.edges(self) -> [Edge] { range_list(0, @size).map(place => @waiting(place)) }

pub fn EdgeQueue.push(edit self, edge: Edge) {
  // An edge joins the back of the queue, or else its loss is remembered.
  claim @has_overflowed == (old @has_overflowed or old @size == @depth)
  claim @size == min(old @size + 1, @depth)
  claim if old @size < @depth { @waiting(old @size) == edge }
  claim every place in 0..old @size { @waiting(place) == (old self).waiting(place) }

  if @size == @depth {
    @has_overflowed = true
    return
  }

  @slots[@head +% u8(@size)] = edge
  @size += 1
}

pub fn EdgeQueue.pop(edit self) -> Edge? {
  // Edges leave once each, in the order that they came.
  claim if old @size == 0 { result is none } else { result == (old self).waiting(0) }
  claim @size == max(old @size - 1, 0)
  claim every place in 0..@size { @waiting(place) == (old self).waiting(place + 1) }
  claim @has_overflowed == old @has_overflowed

  if @size == 0 { return none }
  edge = @slots[@head]
  @head = @head +% 1
  @size -= 1
  edge
}
