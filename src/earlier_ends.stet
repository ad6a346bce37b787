// The chain ends of the catalogs that `recover` has replaced. They may be the last copies of their
// parities, and it takes every card to tell, so they're kept for good.
import io
import xxh
import ./catalog { Catalog, Saved }
import ./lattice { Block }
import ./weave

// Keeps the whole catalog, since that says which blocks its ends are. The file is named for its
// checksum, so it replaces no other.
pub fn keep(home: Path, saved: Saved) {
  claim if succeeds and saved.ends is not none and not saved.catalog.recordings.is_empty() {
    any io.save(_, file, _) returned _ { last Saved.encode(saved) returned bytes and bytes == file }
  }

  if saved.ends is none or saved.catalog.recordings.is_empty() { return }
  kept = folder_for(home, saved.catalog)
  file = saved.encode()
  io.make_folders(kept)
  io.save("{kept}/{xxh.xxh64(file).hex(16)}", file)
}

// Returns the bytes of each of the collection's blocks that has been kept this way. As on a card, a
// file that's damaged, or that the disk fails to read, gives none.
pub fn load(home: Path, collection: Catalog) -> Map<Block, List<u8>> {
  var blocks = Map<Block, List<u8>>()
  kept = folder_for(home, collection)
  names = io.list_names(kept) catch io.Error { reason: :missing, .. } { return blocks }
  for name in names {
    file = io.read("{kept}/{name}") catch io.Error { reason: :other, .. } { continue }
    some(Saved { catalog: earlier, ends: some(ends), .. }) = catalog.decode(file) else continue
    if not collection.continues(earlier) { continue }
    for block in lattice.end_blocks(earlier.knots()) {
      blocks[block] = ends.strands[weave.strand_of(block)]
    }
  }

  blocks
}

fn folder_for(home: Path, collection: Catalog) -> Path { "{home}/ends-{collection.id.hex(16)}" }
