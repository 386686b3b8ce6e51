test "a part counts until it's saved, or all of its sectors have been written" {
  var unsaved = Unsaved.new(Ledger { sectors: 10, page_size: 1 })
  expect unsaved.pages == 3

  // The parts are at 10, 11 and 12, and the last has just sectors 8 and 9.
  for (address, pages) in [(8, 3), (9, 2), (12, 2), (0, 2), (10, 1), (1, 1), (11, 0)] {
    unsaved.note_stored(address)
    expect unsaved.pages == pages
  }
}
