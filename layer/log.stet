// Programs pages, each at the end of the log.

part of shrinkflash

// A page stands alone, or in for one that's lost, or is part of a batch, which its last finishes.
type Role = single | stand_in | pending | finishing

// Programs the next blank page, and makes it the live copy of an address. Returns false if the page
// failed, in which case the old copy is still the live one.
fn Layer.append(
  edit self,
  address: Int,
  bytes: [u8],
  role: Role = :single,
  from: Location? = none,
) -> Bool {
  proved require not @needs_mount
  proved require @state(address) != :released
  proved require role is :single | :stand_in  // A batch maps its pages together.
  claim @capacity == old @capacity and none_promoted(old @blocks.all, @blocks.all)
  claim @used == old @used + Int(succeeds and result and (old self).state(address) == :free)
  claim every other: Int { other == address or is_kept(old self, self, other) }
  claim if succeeds and result {
    @state(address) is none
      or (@state(address) == :in_use
        and @content(address)
          == if role is :stand_in { Content.lost } else { Content.holds(bytes) })
  } else {
    is_kept(old self, self, address)
  }

  claim if Flash.program failed _ { @needs_mount }
  claim before Flash.program(_, _, tag, given) { tag.address == address and given == bytes }

  // No page that holds data is programmed again.
  claim before Flash.program(block, page, _, _) {
    not (old @mapping.entries).has(:stored(Location { block, page }))
  }

  at = @program(address, bytes, role, from) else return false
  @place(address, :stored(at))
  true
}

// Programs the next blank page, without mapping it. Returns none if the page failed.
fn Layer.program(
  edit self,
  address: Int,
  bytes: [u8],
  role: Role,
  from: Location? = none,
) -> Location? {
  proved require not @needs_mount
  claim keeps_promises(old self, self) and @mapping.entries == old @mapping.entries
  claim identical(@unfinished, old @unfinished) and @batches == old @batches
  claim every at: Location { keeps_page(old self, self, at) }
  claim if succeeds and result is some(at) {
    @blocks.is_written(at) and @has_page(at, address, bytes, role is :stand_in)
  }

  claim if succeeds and (result is none or role is :pending) { stored_only_pending(@batches) }
  claim if Flash.program failed _ { @needs_mount }
  claim before Flash.program(_, _, tag, given) { tag.address == address and given == bytes }

  // No page that holds data is programmed again.
  claim before Flash.program(block, page, _, _) {
    not (old @mapping.entries).has(:stored(Location { block, page }))
  }

  at = @blocks.take_page() else panic("the caller made room")
  Block { sequence, is_tired, .. } = @blocks.all[at.block]
  tag = Tag {
    address: u32(address),
    is_lost: role is :stand_in,
    sequence,
    is_tired,
    sectors: u32(@sectors),
    batches: @batches + Int(role is :finishing),
    is_pending: role is :pending,
    moved_from: from.map(original => u32(@blocks.number_of(original))),
  }

  if from is not none { @may_undo_moves = false }
  @needs_mount = true
  errors = @pages.program(at, tag, bytes)
  @needs_mount = false
  @note_program(at.block, errors)
  if errors is none { return none }

  if at.page == 0 { @level_wear(at.block) }
  at
}
