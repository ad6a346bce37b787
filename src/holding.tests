import system { FakeDisk }

type Slot = Int where 0 <= it < 6

// Each step keeps the slot's block if it isn't held, and otherwise uses it.
test "a block reads back whether or not it fit in memory" (steps: List<Slot>, room: Slot)
    with Fs, Disk, FileInfo, FileControl = FakeDisk.new() {
  var use_counts = Map<Block, Int>()
  for block in 0..6 * (steps.size + 1) { use_counts[block] = 2 }
  var holding = Holding.new(Workspace { home: ".", id: 1 }, 8, room * 8, use_counts), turns = [0; 6]
  for slot in steps {
    block = turns[slot] / 3 * 6 + slot
    bytes = u64(block).le_bytes()
    if turns[slot] % 3 == 0 {
      holding.keep(block, copy bytes[..])
    } else {
      expect holding.use(block) == bytes
    }

    turns[slot] += 1

    expect holding.in_memory.size <= room
    expect holding.in_memory.size + holding.offsets.size == turns.count(turn => turn % 3 != 0)
    expect holding.offsets.size + holding.free_offsets.size <= 6
  }

  expect io.list_names(".").is_empty()
}
