type Number = Size where it < 4

test "blocks make the same file in any order, with any repeats" (arrivals: List<Number>) {
  contents: Text = "{"a".repeat(1200)}{"b".repeat(1200)}{"c".repeat(1200)}end"
  blocks = contents.bytes.chunks(1200).list()
  var assembly = Assembly { offer: Offer { size: contents.size, digest: sha256.sha256(contents) } }
  var file = List<u8>()
  for number in arrivals + [3, 2, 1, 0] {
    expect assembly.accept(number, blocks[number])
    while assembly.next_in_order() is some(bytes) { file.extend(bytes) }
  }

  expect file == contents.bytes and assembly.is_complete() and assembly.matches_digest()
  expect assembly.early.is_empty()
}

test "a block that's the wrong size, past the end or too far ahead isn't acknowledged" {
  full = List.filled(1200, u8(0))
  var assembly = Assembly { offer: Offer { size: 1200 * 40_000, digest: [0; 32] } }
  expect not assembly.accept(0, "short") and not assembly.accept(40_000, full)
  expect not assembly.accept(32_768, full) and assembly.accept(32_767, full)
}
