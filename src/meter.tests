test "a meter stands still during a stoppage" {
  var meter = Meter.new(0)
  meter.add(Span { from: 0, to: 10 }, 3)
  meter.add(Span { from: 10, to: 20 }, 0)
  meter.add(Span { from: 20, to: 30 }, 5)
  times: List<Tick> = [-5, 0, 4, 10, 15, 20, 21, 30, 99]
  expect times.map(time => Int(meter.position_at(time))) == [0, 0, 12, 30, 30, 30, 35, 80, 80]
}

test "the fastest flow for the longest time fits" {
  var meter = Meter.new(-(1 << 59))
  meter.add(Span { from: -(1 << 59), to: 1 << 59 }, Int.max_value())
  expect meter.position_at(1 << 59) == i128(Int.max_value()) * (1 << 60)
}

test "times are rounded inward, but never to nothing" {
  var meter = Meter.new(0)
  meter.add(Span { from: 0, to: 10 }, 10)
  expect meter.span_of(meter.runs[0], 20, 50) == Span { from: 2, to: 5 }
  expect meter.span_of(meter.runs[0], 11, 59) == Span { from: 2, to: 5 }
  expect meter.span_of(meter.runs[0], 95, 100) == Span { from: 9, to: 10 }
}

test "a bookmark never changes what's found" (positions: List<u8>) {
  var meter = Meter.new(0), near = Bookmark {}
  for at in 0..32 { meter.add(Span { from: 10 * at, to: 10 * at + 4 }, 2) }
  for position in positions {
    // Each run carries 8, in the first 4 ticks of every 10.
    expect meter.run_carrying(position, edit near) == meter.runs[position / 8]

    time = 255 - Int(position)
    before = 8 * (time / 10) + 2 * min(time % 10, 4)
    expect meter.flow_at(time, edit near) == (i128(before), if time % 10 < 4 { 2 } else { 0 })
    expect meter.position_at(time) == before
  }
}
