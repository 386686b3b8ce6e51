// Programs and reads the chip's pages. For proofs alone, it remembers what each was programmed with
// and whether the chip's answers have agreed with that. None of that takes any time or memory.

import ../flash { Flash, Spare, Tag }
import ./mapping { Location }

pub spec data Page { tag: Tag, bytes: List<u8> }

pub type Pages {
  // By block and then by page. Those that were programmed before the mount aren't here.
  programmed: ProofOnly<SpecMap<Int, SpecMap<Int, Page>>> = proof_only(SpecMap()),
  // The chip has never given other data or another tag than a page was programmed with.
  pub readonly is_faithful: ProofOnly<Bool> = proof_only(true),
  // The addresses that have had a page which the chip couldn't read.
  pub readonly failed: ProofOnly<SpecSet<Int>> = proof_only(SpecSet()),
  // Some page has been programmed whose tag says that it was moved.
  pub readonly has_moved: ProofOnly<Bool> = proof_only(false),
}
  claim @has_moved or every at: Location {
    if @get(at) is some(page) { page.tag.moved_from is none }
  }

  // Only an answer from the chip can count against it.
  claim every method except [read, read_tag] {
    @is_faithful == old @is_faithful and @failed == old @failed
  }

pub fn Pages.new() -> Pages {
  claim result.is_faithful and result.failed.is_empty()

  Pages {}
}

pub spec fn Pages.get(self, at: Location) -> Page? { @in_block(at.block).get(at.page) }

spec fn Pages.in_block(self, block: Int) -> SpecMap<Int, Page> {
  @programmed.get(block) else SpecMap()
}

// A fault of the chip is never forgotten.
pub spec fn keeps_faults(before: Pages, after: Pages) -> Bool {
  (before.is_faithful or not after.is_faithful) and every address: Int {
    if before.failed.has(address) { after.failed.has(address) }
  }
}

pub fn Pages.program(edit self, at: Location, tag: Tag, bytes: [u8]) -> Int? {
  claim before Flash.program(block, page, given_tag, given) {
    Location { block, page } == at and given_tag == tag and given == bytes
  }

  claim if succeeds { Flash.program returned result }
  claim if succeeds and result is not none { @get(at) == some(Page { tag, bytes }) }
  claim every other: Location { other == at or @get(other) == (old self).get(other) }

  @programmed = proof_only(@programmed.with_entry(at.block, @in_block(at.block).without(at.page)))
  @has_moved = proof_only(@has_moved or tag.moved_from is not none)
  errors = try Flash.program(at.block, at.page, tag, bytes)
  @programmed = proof_only(
    @programmed.with_entry(at.block, @in_block(at.block).with_entry(at.page, Page { tag, bytes }))
  )
  errors
}

pub fn Pages.read(edit self, at: Location, edit into: [u8]) -> Int? {
  claim before Flash.read(block, page, _) { Location { block, page } == at }

  errors = Flash.read(at.block, at.page, edit into)
  spec is_wrong = errors is not none and @get(at) is some(page) and into != page.bytes
  @is_faithful = proof_only(@is_faithful and not is_wrong)
  @failed = proof_only(
    match (errors, @get(at)) {
      (none, some(lost)) => @failed.with_key(lost.tag.address)
      else => @failed
    }
  )

  errors
}

pub fn Pages.read_tag(edit self, at: Location) -> Spare {
  claim before Flash.read_tag(block, page) { Location { block, page } == at }

  spare = Flash.read_tag(at.block, at.page)
  spec is_wrong = @get(at) is some(page) and spare != :tagged(page.tag)
  @is_faithful = proof_only(@is_faithful and not is_wrong)
  spare
}

// Call this before a block is erased or retired.
pub fn Pages.forget(edit self, block: Int) {
  claim every other: Location { other.block == block or @get(other) == (old self).get(other) }

  @programmed = proof_only(@programmed.without(block))
}
