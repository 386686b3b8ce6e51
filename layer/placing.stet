// Changes the mapping, along with the counts that follow from it. Nothing here reaches the chip.

part of shrinkflash

// Changes an entry of the mapping, and keeps the live pages and the counts of sectors in step.
fn Layer.place(edit self, address: Int, entry: Entry) {
  proved require if entry is :stored(at) { @blocks.is_written(at) }
  claim @mapping.entries == (old @mapping.entries).with_item_at(address, entry)
  claim @capacity
    == old @capacity
      + Int((old self).state(address) == :released)
      - Int(@state(address) == :released)
  claim @used
    == old @used - Int((old self).state(address) == :in_use) + Int(@state(address) == :in_use)
  claim same_states(old @blocks.all, @blocks.all)
  claim every at: Location { @blocks.is_written(at) == (old @blocks).is_written(at) }

  before = @mapping.get(address)
  if before is :stored(at) { @blocks.remove_live(at) }
  if entry is :stored(at) { @blocks.add_live(at) }
  if before is :empty and entry is :stored(_) { @unsaved.note_stored(address) }
  if address < @sectors {
    @used += Int(entry is :stored(_)) - Int(before is :stored(_))
    @capacity -= Int(entry is :released) - Int(before is :released)
  }

  @mapping.set(address, entry)
}

fn Layer.place_all(edit self, sectors: [Int], entry: Entry) {
  proved require entry is not :stored(_)
  proved require every sector in sectors {
    @state(sector) is not none and (entry is :released or @state(sector) != :released)
  }

  claim same_states(old @blocks.all, @blocks.all)
  claim if sectors.all_distinct(sector => sector) {
    @used == old @used - sectors.count(sector => (old self).state(sector) == :in_use)
  }

  claim 0 <= old @capacity - @capacity <= if entry is :released { sectors.size } else { 0 }
  claim every sector: Int {
    if sectors.has(sector) {
      @state(sector) == mark_of(entry)
    } else {
      is_kept(old self, self, sector) and @content(sector) == (old self).content(sector)
    }
  }

  for done, sector in sectors {
    invariant every other: Int {
      if sectors[..done].has(other) {
        @state(other) == mark_of(entry)
      } else {
        is_kept(old self, self, other) and @content(other) == (old self).content(other)
      }
    }

    invariant if sectors.all_distinct(other => other) {
      @used == old @used - sectors[..done].count(other => (old self).state(other) == :in_use)
    }

    @place(sector, entry)
  }
}
