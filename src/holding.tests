import system { FakeDisk }

type Slot = Int where 0 <= it < 6

// Each step keeps the slot's block if it isn't held, and otherwise uses it.
test "a block reads back whether or not it fit in memory" (steps: List<Slot>, room: Slot)
    with Fs, Disk, FileInfo, FileControl = FakeDisk.new() {
  var use_counts = Map<Block, Int>()
  for block in 0..6 * (steps.size + 1) { use_counts[block] = 2 }
  var holding = Holding.new(Workspace { parent: ".", id: 1 }, 8, room * 8, use_counts)
  var turns = [0; 6]
  for slot in steps {
    block = turns[slot] / 3 * 6 + slot
    bytes = u64(block).le_bytes()
    if turns[slot] % 3 == 0 {
      holding.keep(block, copy bytes[..])
    } else {
      expect holding.use(block) == bytes
    }

    turns[slot] += 1

    expect holding.in_memory.size <= room
    expect holding.in_memory.size + holding.spilled.size == turns.count(turn => turn % 3 != 0)
    expect holding.spilled.size + holding.free_offsets.size <= 6
  }

  expect io.list_names(".").is_empty()
}

type Spoiling = flipped(at: u8, bit: u8) | copied(from: Slot, to: Slot) | cut(size: u8)

test "whatever happens to the scratch file, a block comes back as it was kept or not at all" (
  blocks: [u64; 6],
  spoilings: List<Spoiling>,
) with Fs, Disk, FileInfo, FileControl = FakeDisk.new() {
  use_counts = Map.of_pairs(List.filled_by(6, block => (Block(block), 1)))
  var holding = Holding.new(Workspace { parent: ".", id: 1 }, 8, 0, use_counts)
  for block, word in blocks { holding.keep(block, copy word.le_bytes()[..]) }

  var stored = holding.scratch_file().read_exact(0, 48) else panic("it has six blocks"), size = 48
  for spoiling in spoilings {
    match spoiling {
      :flipped(at, bit) => stored[at % 48] ^= 1 << (bit % 8)
      :copied(from, to) => for at in 0..8 { stored[to * 8 + at] = stored[from * 8 + at] }
      :cut(to) => size = Int(to) % 48
    }
  }

  holding.scratch_file().write_at(0, stored)
  holding.scratch_file().resize(size)
  for block, word in blocks {
    if stored[..size].le64(block * 8) == word {
      expect holding.use(block) == word.le_bytes()
    } else {
      expect holding.use(block) fails io.Error { reason: :changed, .. }
    }
  }
}
