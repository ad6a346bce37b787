// Brings back a collection's catalog from the copies on its cards, and then its chain ends.
import io
import ./catalog { Card, Saved }
import ./earlier_ends
import ./home { Refused }
import ./lattice
import ./places { Places }
import ./rebuild
import ./shelf
import ./weave { Ends }

// Saves the newest catalog that's at hand with the latest places, if that isn't what the collection
// has already, and returns it.
pub fn restore_catalog(folder: Path) -> Saved {
  claim if succeeds { result.catalog.is_in_order() }

  // No chain ends are thrown away.
  claim never uses files except [files.read, io.sync, home.save, earlier_ends.keep]
  claim before home.save(_, after) {
    any home.load_if_sound(from) returned found {
      from == folder
        and if found is some(was) {
          (after.catalog, after.ends) == (was.catalog, was.ends)
            or earlier_ends.keep(folder, was) returned _
        }
    }
  }

  own = home.load_if_sound(folder)
  var newest = own, is_copy = false
  var places = newest?.places else Places.new()
  for name in shelf.folder_names(folder) {
    invariant is_copy or identical(newest, own)

    found = home.load_if_sound("{folder}/cards/{name}") else continue
    places.catch_up(found.places)
    if newest is some(best) {
      if best.catalog.continues(found.catalog) { continue }
      if not found.catalog.continues(best.catalog) {
        fail Refused { message: "the catalog on card {name} doesn't belong with the others" }
      }
    }

    (newest, is_copy) = (found, true)
  }

  chosen = newest else fail Refused { message: "no card that's here has a catalog" }
  saved = Saved { ..chosen, places }
  if is_copy and own is some(replaced) { earlier_ends.keep(folder, replaced) }
  if is_copy or places != chosen.places { home.save(folder, saved) } else { io.sync(folder) }
  saved
}

// Returns false if the ends are lost, so that nothing more can be added.
pub fn restore_ends(
  folder: Path,
  saved: Saved,
  lost_cards: [Card],
  avoided: [Text],
  memory: Size,
) -> Bool {
  proved require saved.catalog.is_in_order()
  claim if succeeds { result or rebuild.has_found_a_loss() }

  if saved.ends is not none { return true }
  var sources = rebuild.gather(folder, saved, lost_cards, avoided, memory)
  var ends = Ends.new(saved.catalog.block_size)
  wanted = lattice.end_blocks(saved.catalog.knots())
  _ = sources.each_block(
    wanted,
    _ => fail EndsLost {},
    (block, bytes) => {
      ends.strands[weave.strand_of(block)] = bytes else panic("a loss has ended the work by now")
    },
  ) catch EndsLost(_) {
    return false
  }

  home.save(folder, Saved { ..saved, ends })
  true
}

data EndsLost {}
