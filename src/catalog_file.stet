// The files called `catalog`. The one with the chain ends is in the collection's own folder, which
// this program always calls `home`. A card's is written here too, but is read in copies.stet.
import io
import ./catalog { BlockSize, Catalog, Saved }
import ./refusals { Refused }
import ./weave { Ends }

pub fn create(home: Path, block_size: BlockSize, card_size: Size) {
  io.make_folders(home)
  _lock = lock(home)
  if io.exists(path_in(home)) or io.exists("{home}/cards") {
    fail Refused("there's already a collection in that folder")
  }

  id = Random.bytes(8).load_le64(0)
  save(home, Saved { catalog: Catalog { id, block_size, card_size }, ends: Ends.new(block_size) })
}

// Waits until no other command is working on the collection.
pub fn lock(home: Path) -> io.Lock { io.lock("{home}/") }

pub fn load(home: Path) -> Saved {
  claim if succeeds { result.catalog.is_in_order() }

  file = io.read(path_in(home)) catch io.Error { reason: :missing, .. } {
    fail Refused("that folder has no catalog. If it has cards, run recover")
  }

  catalog.decode(file) else fail Refused("the catalog is damaged. Run recover")
}

// Returns the collection's own catalog, unless it's missing or damaged.
pub fn load_if_sound(home: Path) -> Saved? {
  file = io.read(path_in(home)) catch io.Error { reason: :missing | :not_folder, .. } {
    return none
  }

  catalog.decode(file)
}

pub fn is_in(parent: Path) -> Bool { io.exists(path_in(parent)) }

// Replaces the catalog file in the collection's folder or on a card, in one step.
pub fn save(parent: Path, saved: Saved) {
  proved require saved.catalog.is_in_order()  // Otherwise it wouldn't read back.
  claim never uses files except [io.save]
  claim before io.save(path, _, _) { path == path_in(parent) }

  io.save(path_in(parent), saved.encode())
}

pub fn path_in(parent: Path) -> Path { "{parent}/catalog" }
