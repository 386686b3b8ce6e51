// Counts the pages that releases could still add to the ledger.
//
// A part of the ledger is only saved once one of its sectors is trimmed or released. A trim frees a
// page in return, but releasing a sector that was never written doesn't.

import ./ledger { Ledger }

pub type Unsaved {
  ledger: Ledger,
  // For each part of the ledger, its sectors that have never been written, or 0 once it's saved.
  unwritten: List<Int>,
  // The parts that have any.
  pub readonly pages: Int,
}

pub fn Unsaved.new(ledger: Ledger) -> Unsaved {
  unwritten = List.filled_by(ledger.pages(), part => {
    (first, end) = ledger.span_of(ledger.sectors + part)
    end - first
  })

  Unsaved { ledger, unwritten, pages: ledger.pages() }
}

// Call this when an address that had no page is given one.
pub fn Unsaved.note_stored(edit self, address: Int) {
  is_sector = address < @ledger.sectors
  home = if is_sector { @ledger.address_for(address) } else { address }
  edit unwritten = @unwritten[home - @ledger.sectors]
  if unwritten == 0 { return }

  unwritten = if is_sector { unwritten - 1 } else { 0 }
  if unwritten == 0 { @pages -= 1 }
}
