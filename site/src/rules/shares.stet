// Shares out a whole number in proportion to the room that there is for it.
pub fn share_out(total: Int, rooms: [Size]) -> List<Int> {
  require 0 <= total <= rooms.sum()
  claim result.size == rooms.size and result.sum() == total
  claim every i, share in result { 0 <= share <= rooms[i] }

  var shares = List<Int>(), left = total, room_left: Int = rooms.sum()
  for at, room in rooms {
    invariant 0 <= left <= room_left and room_left == rooms[at..].sum()
    invariant shares.sum() == total - left

    share = if room == 0 { 0 } else { (left * room).ceil_div(room_left) }
    shares.push(share)
    left -= share
    room_left -= room
  }

  shares
}

expect share_out(10, [10, 0, 5, 5]) == [5, 0, 3, 2]
expect share_out(0, []).is_empty()
