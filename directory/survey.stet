// The first pass over a list of positions.
part of builder

// How many of the first positions are in order and inside the vector, and the room that a vector of
// just those takes. One pass finds all that, since a long list's time goes on reading it.
pub data Survey { in_order: Size, room: Room }

pub spec fn Survey.is_of(self, positions: [Int], size: Int) -> Bool {
  @in_order <= positions.size
    and (every at in 0..@in_order { 0 <= positions[at] < size })
    and every at in 1..@in_order { positions[at - 1] <= positions[at] }
}

pub fn Survey.new(positions: [Int], size: Size) -> Survey {
  claim result.is_of(positions, size)

  var room = Room {}, at = 0, limit = 0
  while at < positions.size and limit <= positions[at] < size {
    invariant limit == size or (0 <= limit < size and limit % stretch_bits == 0)
    invariant room.words + room.offsets <= max_stretch_room * stretches_for(limit)

    var last = positions[at], ones = 1
    base = last - last % stretch_bits
    limit = min(base + stretch_bits, size)
    at += 1
    while at < positions.size and last <= positions[at] < limit {
      ones += Int(positions[at] > last)
      last = positions[at]
      at += 1
    }

    room.add(ones, limit - base)
  }

  // Of the stretches with no ones, only a short last one takes any room.
  if limit < size { room.add(0, size % stretch_bits) }
  Survey { in_order: at, room }
}
