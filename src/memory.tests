import ./helpers { FakeMemory }

with Memory = FakeMemory {}

fn room_with(used: Int) -> Room {
  var room = Room { limit: 100 * megabyte, cores: 4 }
  Memory.megabytes = used
  room.measure()
  room
}

fn need(common: Int, per_core: Int) -> Need {
  Need { common: common * megabyte, per_core: per_core * megabyte }
}

test "a step needs room for every core" {
  room = room_with(40)
  expect room.has(need(30, 5))
  expect not room.has(need(40, 5)) and not room.has(need(20, 10))
}

test "before half is used, cores are given up to make room" {
  var room = room_with(40)
  expect room.make(need(30, 10)) and room.cores == 2
  expect not room.make(need(50, 10)) and room.cores == 1 and not room.is_half_used()
}

test "after that they aren't, even if memory has been freed" {
  var room = room_with(60)
  Memory.megabytes = 40
  room.measure()
  expect not room.make(need(30, 10)) and room.cores == 4 and room.is_half_used()
}

test "leftovers are waited for only when a step doesn't fit, and don't count as used" {
  var room = Room { limit: 100 * megabyte, cores: 4, has_leftovers: true }
  Memory.leftovers = 80
  room.measure()
  expect room.make(need(4, 1)) and room.waited == 0s
  expect room.make(need(30, 10)) and room.waited > 0s
  expect room.cores == 4 and not room.is_half_used()
}

test "the wait ends even if the memory never goes back" {
  Memory.leftovers = 1_000_000
  expect wait_for_release(100 * megabyte) == max_release_wait
}
