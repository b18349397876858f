// A full window, whose frames each take 100 bytes on the air.
fn full_window(size: WindowSize) -> Window {
  var window = Window.new(size)
  while window.has_room() { window.add(Entry { slot: u32(window.end), size: 96 }) }
  window
}

test "a window holds as many frames as its size" {
  size = each(1, 5, 63, 64)
  expect full_window(size).held.count_ones() == size
}

test "it slides only as far as the oldest frame that's left" {
  var window = full_window(4)
  window.remove(0b1010)
  expect window.start == 0 and not window.has_room()
  window.remove(0b0001)
  expect window.start == 2 and window.held == 0b1 and window.entry(0).slot == 2
  window.remove(0b1)
  expect window.start == 4 and window.held == 0
}

test "a selection is the oldest frames that fit" {
  var window = full_window(5)
  window.remove(0b00010)
  expect window.select(99) == Selection { frames: 0, bytes: 0 }
  expect window.select(299) == Selection { frames: 0b00101, bytes: 200 }
  expect window.select(300) == Selection { frames: 0b01101, bytes: 300 }
  expect window.select(9999) == Selection { frames: 0b11101, bytes: 400 }
}

test "a small frame doesn't overtake a large one" {
  var window = Window.new(3)
  for slot, size in [u32(96), 1500, 96] { window.add(Entry { slot: u32(slot), size }) }
  expect window.select(1000).frames == 0b1
}

test "a shorter burst doesn't make missed frames new again" {
  var window = full_window(8)
  window.mark_sent(0b11111)
  window.mark_sent(0b11)
  expect window.held_before(window.first_new) == 0b11111
}

test "an old bitmap follows the window as it slides" {
  var window = full_window(64)
  window.remove(0b111)
  expect window.held_among(0, 0b101101) == 0b101
  window.remove(u64.max_value())
  window.add(no_entry)
  expect window.held_among(0, u64.max_value()) == 0
}

test "a window that shrinks keeps its frames, and selects them as it slides up to them" {
  var window = full_window(64)
  window.set_size(3)
  expect window.held == u64.max_value() and window.select(9999).frames == 0b111
  window.remove(0b1011)
  expect window.start == 2 and not window.has_room()
  expect window.select(9999) == Selection { frames: 0b101, bytes: 200 }
}

test "a window that grows again selects the frames that it kept, and has room for more" {
  var window = full_window(4)
  window.set_size(1)
  window.set_size(5)
  expect window.select(9999).frames == 0b1111 and window.has_room()
}
