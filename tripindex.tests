test "a trip that doesn't fit is refused, and a shorter one is still accepted" {
  var builder = Builder { ..Builder([Road { from: 0, to: 0 }]), room: 6 }
  builder.add([0, 0])
  expect builder.add([0, 0, 0]) fails Full {}
  builder.add([0, 0])
  expect builder.add([0]) fails Full {}

  index = builder.finish()
  expect index.follow([0]).count() == 4
}

expect "{Full {}}" == "an index holds at most 4294967295 roads, trips and trip segments"
