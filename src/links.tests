// What `repair` does where a card's folder is blank, is a link, or is on another disk.
import file_details
import io
import sim
import server/scenarios {
  CommandResult, main_host, power_loss, remove_file, run_command, write_file,
}
import ./scenes {
  add_noise, collection_id, contents, files_in, flip_a_bit, link, ok, plug_in, put_away, refusal,
  with_tool,
}

// Each card has two files of blocks, and C1 is in away/.
fn lose_c1() {
  _ = ok("init q --block-size 8")
  for day, name in ["a", "b"] { _ = add_noise(name, 4 * 8, day) }
  put_away(["C1"])
}

// Returns the files in a folder and below it, by their paths from there.
fn card_in(folder: Str) -> Map<Text, List<u8>> {
  files = files_in("{folder}/")
  Map.of_pairs(files.map((path, bytes) => ("{path.trim_prefix("{folder}/")}", copy bytes)))
}

fn names_in(folder: Path) -> List<Text> { main_host().run_function(() => io.list_names(folder)) }

fn is_link(path: Path) -> Bool {
  main_host().run_function(() => io.stat_no_follow(path)?.kind is some(:link))
}

fn make_another_disk(folder: Str) { main_host().edit_disk(disk => disk.mount(folder)) }

const unlinked_line = "C1 is now an ordinary folder, so copy it to a real card\n"

test "a blank card that's linked in is rebuilt where it is" with scenarios {
  with_tool(() => {
    lose_c1()
    plug_in("/here/media/sd", "C1")
    make_another_disk("media/sd")
    expect ok("repair q C1") == "rebuilt C1\n"
    expect card_in("media/sd") == card_in("away/C1") and is_link("q/cards/C1")
  })
}

type Content = nothing | blank | damaged | only_junk_catalog
type Way = in_place | mounted | linked | linked_to_another_disk | cards_on_another_disk

// Sets up C1's folder, and returns where it really is.
fn set_up(content: Content, way: Way) -> Path {
  if way is :cards_on_another_disk {
    main_host().run_function(() => {
      io.make_folders("media")
      io.rename("q/cards", "media/cards")
      file_details.make_symlink("/here/media/cards", "q/cards")
    })

    make_another_disk("media/cards")
  }

  if way is :linked | :linked_to_another_disk { link("/here/media/sd", "C1") }
  real: Path = match way {
    :in_place | :mounted => "q/cards/C1"
    :linked | :linked_to_another_disk => "media/sd"
    :cards_on_another_disk => "media/cards/C1"
  }

  if content is :nothing { return real }
  main_host().run_function(() => io.make_folders(real))
  if way is :mounted | :linked_to_another_disk { make_another_disk("{real}") }
  write_file("{real}/DCIM/photo.jpg", "mine")
  if content is :only_junk_catalog { write_file("{real}/catalog", "junk") }
  if content is :damaged {
    for name, bytes in card_in("away/C1") { write_file("{real}/{name}", bytes) }
    flip_a_bit("{real}/{names_in(real)[0]}", 0)
  }

  real
}

test "a card that's called rebuilt is where it was plugged in, or repair says where it is"
    with scenarios {
  (content, way, supports_swaps) = (each(Content.all), each(Way.all), each(true, false))
  with_tool(() => {
    main_host().edit_disk(disk => disk.supports_swaps = supports_swaps)
    lose_c1()
    real = set_up(content, way)
    (sound, before, all_before) = (card_in("away/C1"), card_in("{real}"), files_in(""))
    was_link = is_link("q/cards/C1")
    result = run_command("repair q C1")

    if content is :blank {
      var filled = copy before
      for name, bytes in sound { filled[name] = bytes }
      expect result == CommandResult { stdout: "rebuilt C1\n" }
      expect card_in("{real}") == filled and names_in(real).size == sound.size + 1
      expect is_link("q/cards/C1") == was_link and names_in("q") == ["cards", "catalog"]
    } else if way is :cards_on_another_disk or (way is :mounted and content is not :nothing) {
      expect result
        == refusal("a new C1 can't be moved to another disk, so put a blank folder at cards/C1")
      expect files_in("") == all_before and names_in("q") == ["cards", "catalog"]
    } else {
      expect result
        == CommandResult { stdout: "rebuilt C1\n{if was_link { unlinked_line } else { "" }}" }
      expect card_in("q/cards/C1") == sound
      expect card_in(if was_link { "media/sd" } else { "q/damaged/C1-1" }) == before
      expect names_in("q").all(name => name is "cards" | "catalog" | "damaged")
    }

    if result.exit_code == 0 { expect ok("repair q C1") == "C1 is sound\n" }
  })
}

test "if a repair on a blank card is stopped, the next one finishes that card" with scenarios {
  set_time_limit(300s)
  with_tool(() => {
    lose_c1()
    _ = set_up(:blank, :linked_to_another_disk)
    var filled = card_in("away/C1")
    filled["DCIM/photo.jpg"] = copy "mine".bytes

    first = simulate(() => run_command("repair q C1"))
    if first.stdout != "" { expect card_in("media/sd") == filled }
    expect ok("repair q C1") is "rebuilt C1\n" | "C1 is sound\n"
    power_loss()
    expect card_in("media/sd") == filled and is_link("q/cards/C1")

    // That may have brought back the empty folder that the files were moved out of.
    expect ok("repair q C1") == "C1 is sound\n"
    expect names_in("media/sd").size == filled.size
  })
}

// Leaves a whole new C1 on the blank card, but not yet in place. Returns the folder that has it.
fn stop_before_moving() -> Text {
  plug_in("/here/media/sd", "C1")
  ready = "media/sd/ready-C1-{collection_id()}"
  for name, bytes in card_in("away/C1") { write_file("{ready}/{name}", bytes) }
  ready
}

test "a card that a stopped repair left blank gets sound blocks, whatever was left on it"
    with scenarios {
  with_tool(() => {
    lose_c1()
    ready = stop_before_moving()
    flip_a_bit(files_in("{ready}/0").keys()[0], 0)
    expect ok("repair q C1") == "rebuilt C1\n"
    expect card_in("media/sd") == card_in("away/C1") and is_link("q/cards/C1")
  })
}

test "a stopped repair isn't finished on a card that has been used for another since"
    with scenarios {
  with_tool(() => {
    lose_c1()
    _ = stop_before_moving()
    put_away(["D1"])
    plug_in("/here/media/sd", "D1")
    expect ok("repair q D1") == "rebuilt D1\n"

    before = files_in("")
    expect run_command("repair q C1") == refusal("the folder C1 holds card D1")
    expect files_in("") == before
  })
}

test "a recording that's added to a card before its repair is finished stays listed on it"
    with scenarios {
  with_tool(() => {
    lose_c1()
    ready = stop_before_moving()
    for path, bytes in files_in("{ready}/0") {
      remove_file(path)
      write_file(path.replace(ready, "media/sd"), bytes)
    }

    expect add_noise("c", 4 * 8, 2) == "added c\n"
    expect ok("repair q C1") == "C1 is sound\n"
    expect contents("media/sd/catalog") == contents("q/cards/A1/catalog")
    expect names_in("media/sd").size == 4
  })
}

// Takes out whatever is mounted at media/sd, and mounts a card with these files.
fn change_real_card(files: Map<Text, List<u8>>) {
  main_host().edit_disk(disk => {
    disk.files.retain((path, _) => not path.starts_with("media/sd/"))
    disk.folders.retain((path, _) => not path.starts_with("media/sd/"))
    disk.folders["media/sd"] = true
    for name, bytes in files { disk.files["media/sd/{name}"] = bytes }
  })
}

test "whenever an old card takes a blank one's place, it isn't written to" with scenarios {
  set_time_limit(300s)
  operation = each(1..=260)
  with_tool(() => {
    lose_c1()
    put_away(["D1"])
    plug_in("/here/media/sd", "C1")
    var old_card = card_in("away/D1")
    _ = old_card.swap_remove("catalog")
    (result, taken_out) = sim.pause_at_file_operation(
      operation,
      1m,
      () => run_command("repair q C1"),
      _ => {
        expect operation < 260  // So no operation was left out.
        card = card_in("media/sd")
        change_real_card(old_card)
        card
      },
    )

    once_blank = taken_out else return
    expect card_in("media/sd") == old_card and is_link("q/cards/C1")
    if result.stdout != "" { expect once_blank == card_in("away/C1") }
  })
}

test "a blank card that's plugged in during the repair isn't passed over" with scenarios {
  with_tool(() => {
    lose_c1()
    link("/here/media/sd", "C1")
    (result, _) = sim.pause_at_file_operation(
      80,  // It has found no blank card by then, and has yet to look again.
      1m,
      () => run_command("repair q C1"),
      _ => change_real_card(Map()),
    )

    expect result == refusal("the folder C1 changed during the repair, so run it again")
    expect names_in("q") == ["cards", "catalog"]
    expect ok("repair q C1") == "rebuilt C1\n" and card_in("media/sd") == card_in("away/C1")
  })
}

test "if a repair that replaces a link is stopped, it or the next says so" with scenarios {
  set_time_limit(300s)
  supports_swaps = each(true, false)
  with_tool(() => {
    main_host().edit_disk(disk => disk.supports_swaps = supports_swaps)
    lose_c1()
    _ = set_up(:damaged, :linked_to_another_disk)
    old_card = card_in("media/sd")

    first = simulate(() => run_command("repair q C1"))
    second = ok("repair q C1")
    expect first.stdout.ends_with(unlinked_line) or second.ends_with(unlinked_line)
    expect card_in("q/cards/C1") == card_in("away/C1") and card_in("media/sd") == old_card
  })
}
