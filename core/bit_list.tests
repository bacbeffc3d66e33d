test "a bit list has the numbers that were added, and not removed" (
  added: List<u8>,
  removed: List<u8>,
) {
  var bits = BitList {}, listed = List<Int>()
  bits.make_room(256)
  for number in added { bits.add(number) }
  for number in removed { bits.remove(number) }
  bits.each(number => listed.push(number))
  expect bits.count() == listed.size
  expect listed == Set.of(added).difference(Set.of(removed)).keys().map(n => Int(n)).sorted()
}
