// The collection's own folder, which has the catalog and the chain ends.
import io
import ./catalog { BlockSize, Catalog, Saved }
import ./refusals { Refused }
import ./weave { Ends }

pub fn create(home: Path, block_size: BlockSize, card_size: Size) {
  io.make_folders(home)
  _lock = lock(home)
  if io.exists(catalog_path(home)) or io.exists("{home}/cards") {
    fail Refused("there's already a collection in that folder")
  }

  id = Random.bytes(8).load_le64(0)
  save(home, Saved { catalog: Catalog { id, block_size, card_size }, ends: Ends.new(block_size) })
}

// Waits until no other command is working on the collection.
pub fn lock(home: Path) -> io.Lock { io.lock("{home}/") }

pub fn load(home: Path) -> Saved {
  claim if succeeds { result.catalog.is_in_order() }

  file = io.read(catalog_path(home)) catch io.Error { reason: :missing, .. } {
    fail Refused("that folder has no catalog. If it has cards, run recover")
  }

  catalog.decode(file) else fail Refused("the catalog is damaged. Run recover")
}

// Returns the collection's own catalog, unless it's missing or damaged.
pub fn load_if_sound(folder: Path) -> Saved? {
  file = io.read(catalog_path(folder)) catch io.Error { reason: :missing | :not_folder, .. } {
    return none
  }

  catalog.decode(file)
}

pub fn has_catalog(folder: Path) -> Bool { io.exists(catalog_path(folder)) }

// Replaces the catalog file in the collection's folder or on a card, in one step.
pub fn save(folder: Path, saved: Saved) {
  proved require saved.catalog.is_in_order()  // Otherwise it wouldn't read back.
  claim never uses files except [io.save]
  claim before io.save(path, _, _) { path == catalog_path(folder) }

  io.save(catalog_path(folder), saved.encode())
}

pub fn catalog_path(folder: Path) -> Path { "{folder}/catalog" }
