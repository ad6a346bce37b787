// A parity is the XOR of the data of every 1st, 2nd or 5th knot back from its own.
fn plain_block(data: [[u8; 3]], knot: Int, role: Int) -> List<u8> {
  if role == 0 { return copy data[knot][..] }
  var parity = List.filled(3, u8(0))
  for earlier in 0..=knot {
    if (knot - earlier) % [1, 2, 5][role - 1] != 0 { continue }
    for i in 0..3 { parity[i] ^= data[earlier][i] }
  }

  parity
}

test "weaving from the ends matches a plain version that reads every block" (data: List<[u8; 3]>) {
  var ends = Ends.new(3), stored = List<List<u8>>()
  for knot, bytes in data {
    ends.weave(knot, bytes, (block, made) => {
      expect block == stored.size
      stored.push(made)
    })
  }

  expect stored == List.filled_by(data.size * 4, block => plain_block(data, block / 4, block % 4))
  for block in lattice.end_blocks(data.size) {
    expect ends.strands[strand_of(block)] == stored[block]
  }
}

test "XOR reaches the bytes after the last whole vector" {
  size = each(0, 1, 31, 32, 33, 200)
  var target = List.filled_by(size, i => u8(i))
  xor_into(edit target, List.filled(size, u8(0xff)))
  expect target == List.filled_by(size, i => u8(255 - i))
}
