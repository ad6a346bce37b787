// Cards sit in drawers for years, so the format can't drift. The other tests would miss that, since
// they read back what the same build wrote. golden/ was written by an earlier one, so never remake
// it.
import server/scenarios { remove_file, write_file }
import ./scenes { contents, expect_back, files_in, ok, put_away, with_tool }

const golden = embed "golden/"

fn unpack(prefix: Str) {
  for (name, bytes) in golden {
    if name.starts_with(prefix) { write_file(name, bytes) }
  }
}

test "cards from an earlier build can be read and repaired" with scenarios {
  with_tool(() => {
    unpack("")
    before = files_in("q/")
    expect ok("check q").count("is sound") == 7
    put_away(["A1", "B1", "C1", "E1", "F1"])
    expect_back("monday.txt")
    _ = ok("repair q A1 B1 C1 E1 F1")
    remove_file("q/catalog")
    _ = ok("recover q")
    expect files_in("q/") == before
  })
}

test "add writes the same bytes as an earlier build did" with scenarios {
  with_tool(() => {
    unpack("monday.txt")
    unpack("empty-catalog")
    write_file("q/catalog", contents("empty-catalog"))
    _ = ok("add q monday.txt")
    written = files_in("q/")
    unpack("q/")
    expect written.size == 22 and written == files_in("q/")
  })
}
