import ../flash { Geometry }
import ./mapping { Location }

test "a page has two bits for each sector, starting with the low ones" {
  ledger = Ledger { sectors: 11, page_size: 2 }
  expect ledger.pages() == 2 and ledger.address_for(7) == 11 and ledger.address_for(8) == 12

  var mapping = Mapping.new(Geometry { blocks: 9, rows: 1, page_size: 2 }, 13)
  mapping.set(8, :released)
  mapping.set(10, :stored(Location { block: 0, page: 0 }))
  var page = [u8(0xff); 2]
  ledger.describe(mapping, 12, edit page)
  expect page == [0b10_00_01, 0]
  ledger.set_mark(edit page, 10, :released)
  expect page == [0b01_00_01, 0]
  expect ledger.mark_in(page, 9) == :free and ledger.mark_in(page, 10) == :released
  expect ledger.mark_in([0, 0b11], 4) is none
}
