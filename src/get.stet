// Writes a recording back out.
import io
import xxh
import ./catalog { Recording }
import ./home { Refused }
import ./rebuild { Sources }

// This many of the recording's blocks can't be rebuilt, whatever is fetched.
pub data Lost { count: Size }

// Returns how many blocks were lost and written as zeros, which takes `allows_gaps`. If it fails,
// there's no file at `out`.
pub fn write(edit sources: Sources, recording: Recording, out: Path, allows_gaps: Bool) -> Size {
  claim if fails Lost or (succeeds and result > 0) { rebuild.has_found_a_loss() }

  if io.exists(out) { fail io.error(out, :exists) }
  block_size = sources.shelf.catalog.block_size
  wanted = sources.shelf.catalog.blocks_of(recording)
  zeros = List.filled(block_size, u8(0))

  var hash = xxh.Xxh64.new(), left = recording.size, gaps = 0
  io.save_with(out, add => {
    gaps = sources.each_block(
      wanted,
      count => if not allows_gaps { fail Lost { count } },
      (_, bytes) => {
        piece = (bytes else zeros).first_items(left)
        add(piece)
        hash.add(piece)
        left -= piece.size
      },
    )

    if gaps == 0 and hash.digest() != recording.digest {
      fail Refused { message: "the blocks don't add up to the recording that was added" }
    }
  })

  gaps
}
