// Writes a recording back out.
import file_changes
import file_details
import io
import xxh
import ./catalog { Recording }
import ./rebuild { Sources }
import ./refusals { Refused }

// This many of the recording's blocks can't be rebuilt, whatever is fetched.
pub data Lost { count: Size }

// Returns how many blocks were lost and written as zeros, which takes `allows_gaps`. If it fails,
// it leaves no file at `out`.
pub fn write(edit sources: Sources, recording: Recording, out: Path, allows_gaps: Bool) -> Size {
  claim if fails Lost or (succeeds and result > 0) { rebuild.has_found_a_loss() }

  if io.exists(out) { fail io.error(out, :exists) }  // Before any cards are asked for.
  var gaps: Size = 0
  save_new_with(out, add => { gaps = pass_bytes(edit sources, recording, allows_gaps, add) })
  gaps
}

fn pass_bytes(
  edit sources: Sources,
  recording: Recording,
  allows_gaps: Bool,
  add: fn([u8]) fails io.Error,
) -> Size {
  claim if fails Lost or (succeeds and result > 0) { rebuild.has_found_a_loss() }

  wanted = sources.shelf.catalog.blocks_of(recording)
  zeros = List.filled(sources.shelf.catalog.block_size, u8(0))
  var hash = xxh.Xxh64.new(), left = recording.size
  gaps = sources.each_block(
    wanted,
    count => if not allows_gaps { fail Lost { count } },
    (_, bytes) => {
      piece = (bytes else zeros).first_items(left)
      add(piece)
      hash.add(piece)
      left -= piece.size
    },
  )

  if gaps.is_empty() and hash.digest() != recording.digest {
    fail Refused("the blocks don't add up to the recording that was added")
  }

  gaps.size
}

// Like `io.save_with`, but it fails if the name has been taken by the time that the file is ready.
fn save_new_with<E>(path: Path, fill: fn(fn([u8]) fails io.Error) fails E | io.Error) {
  options = file_changes.SaveOptions { mode: 0o666, overwrite: :nothing }
  file_details.with_parent(path, (folder, name) => {
    file_changes.save_many((edit batch) => batch.stage(folder, name, options, fill))
  })
}
