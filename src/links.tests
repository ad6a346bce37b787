// What `repair` does where a card's folder is blank, is a link, or is on another disk.
import io
import server/scenarios { CommandResult, main_host, run_command, write_file }
import ./scenes {
  add_noise, block_files, files_in, flip_a_bit, link, ok, plug_in, put_away, refusal, with_tool,
}

// Each card has two files of blocks, and C1 is in away/.
fn lose_c1() {
  _ = ok("init q --block-size 8")
  for day, name in ["a", "b"] { _ = add_noise(name, 4 * 8, day) }
  put_away(["C1"])
}

// Returns the files in a folder and below it, by their paths from there.
fn card_in(folder: Str) -> Map<Text, List<u8>> {
  files = files_in("{folder}/")
  Map.of_pairs(files.map((path, bytes) => ("{path.trim_prefix("{folder}/")}", copy bytes)))
}

fn names_in(folder: Path) -> List<Text> { main_host().run_function(() => io.list_names(folder)) }

fn is_link(path: Path) -> Bool {
  main_host().run_function(() => io.stat_no_follow(path)?.kind is some(:link))
}

fn make_another_disk(folder: Str) { main_host().edit_disk(disk => disk.mount(folder)) }

const unlinked_line = "C1 is now an ordinary folder, so copy it to a real card\n"

test "a blank card that's linked in is rebuilt where it is" with scenarios {
  with_tool(() => {
    lose_c1()
    plug_in("/here/media/sd", "C1")
    make_another_disk("media/sd")
    expect ok("repair q C1") == "rebuilt C1\n"
    expect card_in("media/sd") == card_in("away/C1") and is_link("q/cards/C1")
  })
}
