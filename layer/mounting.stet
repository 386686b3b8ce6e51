// Builds a Layer from what's on a chip.

part of shrinkflash

// Sets up a chip that holds nothing yet, with as many sectors as it has comfortable room for.
pub fn Layer.format(policy: Policy = Policy {}) -> Layer fails Problem | PowerLost uses Flash {
  geometry = Flash.geometry()
  var all = List<Block>()
  for block in 0..geometry.blocks {
    if first_tag(geometry, block) is not none { fail Problem.already_formatted }
    all.push(survey(block))
  }

  blocks = Blocks.new(geometry, all)
  reserve = Reserve.new(geometry, policy.spare_percent)
  largest_ledger = Ledger { sectors: blocks.usable, page_size: geometry.page_size }
  sectors = reserve.comfortable(blocks.usable - largest_ledger.pages())
  if sectors == 0 { fail Problem.too_small }

  ledger = Ledger { sectors, page_size: geometry.page_size }
  mapping = Mapping.new(geometry, sectors + ledger.pages())
  Layer { geometry, policy, reserve, blocks, mapping, ledger, sectors, capacity: sectors }
}

fn survey(block: Int) -> Block {
  density = Flash.density(block)
  if density == 0 { return Block { state: :retired, density } }
  Block { state: if Flash.read_tag(block, 0) is :blank { :erased } else { :closed }, density }
}

fn first_tag(geometry: Geometry, block: Int) -> Tag? {
  for page in 0..geometry.rows * Flash.density(block) {
    match Flash.read_tag(block, page) {
      :blank => return none
      :spoiled => {}
      :tagged(tag) => return tag
    }
  }

  none
}
