// Writes a new card to one side, so that a half-made one is never taken for the real one.
import io
import ../block_file
import ../catalog { Card, Saved }
import ../catalog_file
import ../lattice { Block }
import ../rebuild { Sources }
import ../workspace { Workspace }

// Makes the folder of a draft for `fill` to write to, and removes it if that fails or returns none.
pub inline fn with_folder<E>(work: Workspace, fill: fn() -> List<Block>? fails E) -> List<Block>? {
  gaps = {
    io.make_folders(work.path(:draft))
    fill()
  } catch e {
    work.discard(:draft)
    fail e
  }

  if gaps is none { work.discard(:draft) }
  gaps
}

// Returns the new card's gaps, or none if it's no better than the old one, which has `flaws`.
pub fn write(edit sources: Sources, card: Card, draft: Path, flaws: Size) -> List<Block>? {
  claim if succeeds and result is not none { write_blocks(_, card, draft) returned _ }

  first_gaps = write_blocks(edit sources, card, draft)
  gaps = fill_gaps(sources, card, draft, first_gaps)

  // Damage on other cards, which is only found as they're read, may have left nothing to gain.
  if not gaps.is_empty() and gaps.size >= flaws { return none }
  places = sources.places.after_rebuilding(card, Clock.now())
  catalog_file.save(draft, Saved { catalog: sources.shelf.catalog, ends: none, places })
  io.sync_tree(draft)
  gaps
}

// If a card failed while the draft was being written, that may have the only copies of some blocks,
// and they may unlock others. Returns the gaps that are left.
fn fill_gaps(sources: Sources, card: Card, draft: Path, take gaps: List<Block>) -> List<Block> {
  // So leaving out the cards that are away never makes a whole card count as a loss.
  claim if succeeds and (old gaps).is_empty() { result.is_empty() }

  while not gaps.is_empty() {
    var here = sources.with_draft(card, gaps, draft)
    if here.plan_for(gaps).lost.size == gaps.size { break }
    left = write_blocks(edit here, card, draft)
    if left.size >= gaps.size { return left }
    gaps = left
  }

  gaps
}

// Returns the blocks that were left as gaps.
fn write_blocks(edit sources: Sources, card: Card, draft: Path) -> List<Block> {
  // A new card is given only the blocks that belong on it.
  claim before block_file.Draft.append(_, _, block, _) {
    (old sources).shelf.catalog.puts_on(card, block)
  }

  collection = copy sources.shelf.catalog
  var file = block_file.Draft.new(card.lane)
  for batch in collection.batches_on(card) {
    if batch.blocks_in(card.lane).is_empty() {
      io.save("{draft}/{block_file.name(batch)}", [], durable: false)
    }
  }

  sources.each_block(
    collection.blocks_on(card),
    _ => {},
    (block, found) => {
      batch = collection.batch_of(block)
      if found is some(bytes) {
        file.append(batch, block, bytes)
      } else {
        file.append_gap(batch, block, collection.block_size)
      }

      if file.bytes.size == block_file.size_of(batch, card.lane, collection.block_size) {
        io.save("{draft}/{block_file.name(batch)}", file.bytes, durable: false)
        file.clear()
      }
    },
  )
}
