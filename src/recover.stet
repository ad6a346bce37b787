// Brings back a collection's catalog from the copies on its cards, and then its chain ends.
import io
import ./catalog { Card, Catalog, Saved }
import ./catalog_file
import ./copies { CardCopy }
import ./earlier_ends
import ./lattice
import ./places { Places }
import ./rebuild { Unavailable }
import ./refusals { Refused }
import ./shelf
import ./weave { Ends }

// Saves the newest catalog that's at hand with the latest places, if that isn't what the collection
// has already, and returns it. If the catalogs don't all belong together, it changes nothing.
pub fn restore_catalog(home: Path) -> Saved {
  claim if succeeds { result.catalog.is_in_order() }

  // No chain ends are thrown away.
  claim never uses files except [files.read, io.sync, catalog_file.save, earlier_ends.keep]
  claim before catalog_file.save(_, after) {
    any catalog_file.load_if_sound(from) returned found {
      from == home
        and if found is some(was) {
          (after.catalog, after.ends) == (was.catalog, was.ends)
            or earlier_ends.keep(home, was) returned _
        }
    }
  }

  own = catalog_file.load_if_sound(home)
  var places = own?.places else Places.new()

  // A side is a catalog that no other has grown from. The folder's own gives way to any card's if
  // it has no recordings.
  var sides = List<Saved>()
  if own is some(kept) and not kept.catalog.recordings.is_empty() { sides.push(kept) }
  for name in shelf.folder_names(home) {
    :readable(found) = copy_in(home, name) else continue
    places.catch_up(found.places)
    if sides.any(side => side.catalog.continues(found.catalog)) { continue }
    sides.retain(side => not found.catalog.continues(side.catalog))
    sides.push(found)
  }

  if sides.size > 1 { fail disagreement(home, own, sides) }
  chosen = sides.pop() else copy own else fail Refused("no card that's here has a catalog")
  saved = Saved { ..chosen, places }
  if own is some(replaced) and replaced != chosen { earlier_ends.keep(home, replaced) }
  if own != saved { catalog_file.save(home, saved) } else { io.sync(home) }
  saved
}

// There may be no catalog to judge a copy by, so the copies are compared with each other.
fn copy_in(home: Path, name: Str) -> CardCopy { copies.read("{home}/cards/{name}", :freshness) }

// This reads the copies again, since there may be too many to hold in memory.
fn disagreement(home: Path, own: Saved?, sides: [Saved]) -> Refused {
  var names = List.filled(sides.size, List<Text>())
  if own is some(saved) {
    take_sides("the folder's own catalog", saved.catalog, sides, edit names)
  }

  for name in shelf.folder_names(home) {
    if copy_in(home, name) is :readable(saved) {
      take_sides(name, saved.catalog, sides, edit names)
    }
  }

  var lines: List<Text> = ["these catalogs don't belong together, so move away all but one side"]
  for at, on_side in names { lines.push("side {at + 1}: {on_side.join(", ")}") }
  Refused { lines }
}

// Adds a catalog's name to each side that it agrees with, unless that's all of them.
fn take_sides(name: Str, collection: Catalog, sides: [Saved], edit names: [List<Text>]) {
  if sides.all(side => side.catalog.continues(collection)) { return }
  for at, side in sides {
    if side.catalog.continues(collection) { names[at].push(name) }
  }
}

// Returns false if the ends are lost, so that nothing more can be added.
pub fn restore_ends(home: Path, saved: Saved, unavailable: Unavailable, memory: Size) -> Bool {
  proved require saved.catalog.is_in_order()
  claim if succeeds { result or rebuild.has_found_a_loss() }

  if saved.ends is not none { return true }
  var sources = rebuild.gather(home, saved, unavailable, memory)
  var ends = Ends.new(saved.catalog.block_size)
  wanted = lattice.end_blocks(saved.catalog.knots())
  _ = sources.each_block(
    wanted,
    _ => fail EndsLost {},
    (block, bytes) => {
      ends.strands[weave.strand_of(block)] = bytes else panic("a loss has ended the work by now")
    },
  ) catch EndsLost(_) {
    return false
  }

  catalog_file.save(home, Saved { ..saved, ends })
  true
}

data EndsLost {}
