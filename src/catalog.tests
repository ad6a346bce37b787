fn sample() -> Catalog {
  Catalog {
    id: 7,
    block_size: 2,
    card_size: 100,
    recordings: [Recording { name: "rimay.wav", size: 9, digest: 1, first: 0, end: 5 }],
    batches: [
      Batch { first: 0, end: 3, tag: 1, cards: [1; 7] },
      Batch { first: 3, end: 5, tag: 2, cards: [1, 1, 2, 2, 1, 1, 1] },
    ],
  }
}

test "a block is on its lane's card for its batch" {
  names = [0, 8, 12, 16].map(block => sample().card_of(block).name())
  expect names.join(" ") == "A1 C1 D2 E1"
  expect sample().cards().map(card => card.name()).join(" ") == "A1 B1 C1 D1 E1 F1 G1 C2 D2"
}

test "a catalog file reads back, but not once it's changed or cut anywhere" {
  var saved = Saved { catalog: sample(), ends: Ends.new(2) }
  if each(false, true) {
    saved.places.record(Card { lane: 2, number: 1 }, "Cusco", Moment.epoch())
  }

  file = saved.encode()
  expect decode(file) == saved
  for at in 0..file.size {
    var changed = copy file
    changed[at] ^= 1
    expect decode(changed) is none and decode(file[..at]) is none
  }
}

test "a catalog whose batches overlap, are empty or leave a hole counts as damaged" {
  var collection = sample()
  (first, end) = each((2, 5), (3, 3), (4, 5))
  collection.batches[1] = Batch { ..collection.batches[1], first, end }
  expect decode(Saved { catalog: collection, ends: none }.encode()) is none
}
