// Keeps a rank for each block, and finds the block with the lowest one in logarithmic time.

// The lower cost wins, and of two equal costs, the older data.
pub data Rank { cost: Int, sequence: Int }

Rank is Ordered

const unranked = Rank { cost: Int.max_value(), sequence: 0 }

// A binary tree in a list. Node n holds the lower of nodes 2n and 2n + 1, and the second half of
// the list has a leaf for each block.
pub type Ranking { nodes: List<Rank> }

pub fn Ranking.new(blocks: Size) -> Ranking { Ranking { nodes: List.filled(2 * blocks, unranked) } }

pub fn Ranking.set(edit self, block: Int, rank: Rank) {
  var node = @nodes.size / 2 + block, lowest = rank

  // A change to one block seldom alters more than a node or two.
  while node >= 1 and @nodes[node] != lowest {
    @nodes[node] = lowest
    sibling = @nodes[node ^ 1]
    if sibling < lowest { lowest = sibling }
    node /= 2
  }
}

pub fn Ranking.remove(edit self, block: Int) { @set(block, unranked) }

// Returns the block with the lowest rank, or none if no block has one.
pub fn Ranking.lowest(self) -> Int? {
  if @nodes[1] == unranked { return none }

  leaves = @nodes.size / 2
  var node = 1
  while node < leaves {
    node = if @nodes[2 * node] == @nodes[node] { 2 * node } else { 2 * node + 1 }
  }

  node - leaves
}
