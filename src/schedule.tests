test "a schedule has each time once, in order" (asked: List<u8>) {
  wanted = List.filled_by(256, time => u8(time)).filter(time => asked.has(time))
  expect Schedule(asked.map(time => F64(time))).times == wanted.map(time => F64(time))
}
