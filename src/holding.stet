// Holds each rebuilt block until its last use. A repair that runs backward along the chains can
// need as many as a card has, so those that don't fit in memory go to a scratch file.
import io
import xxh
import ./lattice { Block }
import ./workspace { Workspace }

pub const usual_memory = 256 << 20

// Where a block is in the scratch file. Its checksum stays in memory, so that it also catches a
// write that was lost, which would leave an earlier block there.
type Spilled { offset: Size, checksum: u64 }

pub type Holding {
  workspace: Workspace,
  block_size: Size,
  memory: Size,
  uses_left: Map<Block, Int>,
  in_memory: Map<Block, List<u8>> = Map(),
  spilled: Map<Block, Spilled> = Map(),
  free_offsets: List<Size> = [],
  scratch: io.File? = none,
}

// `use_counts` says how many times each block will be asked for.
pub fn Holding.new(
  workspace: Workspace,
  block_size: Size,
  memory: Size,
  take use_counts: Map<Block, Int>,
) -> Holding {
  Holding { workspace, block_size, memory, uses_left: use_counts }
}

pub fn Holding.keep(edit self, block: Block, take bytes: List<u8>) {
  claim if succeeds {
    @in_memory.get(block) == old bytes
      or (@spilled.get(block) is some(kept) and kept.checksum == xxh.xxh64(old bytes))
  }

  if (@in_memory.size + 1) * @block_size <= @memory {
    @in_memory[block] = bytes
    return
  }

  if @scratch is none { @scratch = @workspace.open_scratch() }
  offset = @free_offsets.pop() else @spilled.size * @block_size
  @scratch_file().write_at(offset, bytes)
  @spilled[block] = Spilled { offset, checksum: xxh.xxh64(bytes) }
}

pub fn Holding.use(edit self, block: Block) -> List<u8> {
  // A block from the scratch file has the checksum that it had when it was kept.
  claim if succeeds and (old @spilled).get(block) is some(kept) {
    xxh.xxh64(result) == kept.checksum
  }

  @uses_left[block] -= 1
  is_last = @uses_left[block] == 0
  Spilled { offset, checksum } = @spilled.get(block) else {
    if not is_last { return @in_memory[block] }
    return @in_memory.swap_remove(block) else panic("a block is kept before it's used")
  }

  bytes = @scratch_file().read_exact(offset, @block_size) else fail @scratch_file().error(:changed)
  if xxh.xxh64(bytes) != checksum { fail @scratch_file().error(:changed) }
  if is_last {
    @free_offsets.push(offset)
    _ = @spilled.swap_remove(block)
  }

  bytes
}

fn Holding.scratch_file(self) -> read io.File { @scratch else panic("the scratch file is open") }
