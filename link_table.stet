// Keeps the last setting of each pair that's linked at any setting. The links are in order, in
// short blocks. In one long list, changing a link would move all those after it, and a list for
// each point takes three times as long to read. A SortedMap is as fast as this, but can't be proved
// never to panic.

import ./geometry/fractions { Setting }
import ./index_pair { Pair, pair_of }
import ./neighbors { Link, has_link, are_links_in_order }

part proofs/link_table

const block_capacity = 2048

// The links of the pairs from `start` up to the next block's.
type Block { start: Pair, links: List<Link> }
  claim are_links_in_order(@links)
  claim every link in @links { link.a <= link.b and @start <= (link.a, link.b) }

pub type LinkTable { blocks: List<Block> }
  claim is_valid(@blocks)
  claim every block in @blocks { block.links.size < block_capacity }

pub fn LinkTable.new() -> LinkTable {
  claim every a: Size {
    every b: Size { result.get(a, b) is none }
  }

  LinkTable { blocks: [Block { start: (0, 0), links: [] }] }
}

// The last setting of a pair, given in either order, or none if it has no link.
pub fn LinkTable.get(self, a: Size, b: Size) -> Setting? { @look_up(pair_of(a, b)) }

pub fn LinkTable.set(edit self, a: Size, b: Size, last: Setting?) {
  claim every x: Size {
    every y: Size {
      @get(x, y) == if pair_of(x, y) == pair_of(a, b) { last } else { (old self).get(x, y) }
    }
  } by {
    same_links_give_same_answer(self, old self, pair_of(a, b), last, pair_of(x, y))
  }

  pair = pair_of(a, b)
  at = @block_of(pair)
  @blocks[at].set(pair, last)
  rebalance(edit @blocks, at)
}

// The links that are there at a setting, in order.
pub fn LinkTable.links(self, setting: Setting) -> List<Link> {
  claim are_links_in_order(result)
  claim every link in result {
    link.a <= link.b
      and @get(link.a, link.b) == link.last_setting
      and not setting.is_wider_than(link.last_setting)
  }

  claim every a: Size {
    every b: Size {
      if a <= b and @get(a, b) is some(last) and not setting.is_wider_than(last) {
        has_link(result, a, b)
      }
    }
  }

  var links = List<Link>()
  links.reserve(@link_count())
  for at, block in @blocks {
    invariant every link: Link {
      links.has(link)
        == (not setting.is_wider_than(link.last_setting)
          and any i in 0..at { @blocks[i].links.has(link) })
    }

    prove every link in links { (link.a, link.b) < block.start }
    spec before = links
    for seen, link in block.links {
      invariant links
        == before + block.links[..seen].filter(each => not setting.is_wider_than(each.last_setting))

      if not setting.is_wider_than(link.last_setting) { links.push(link) }
    }
  }

  prove every link: Link {
    links.has(link) == (not setting.is_wider_than(link.last_setting) and holds(@blocks, link))
  }

  links
}

fn LinkTable.link_count(self) -> Int {
  claim never panics

  var count = 0
  for at, block in @blocks {
    invariant 0 <= count <= at * block_capacity

    count += block.links.size
  }

  count
}

// This and `block_of` rely on the table's claims, and not on a `proved require`. Some programs only
// reach them from claims, and those can't confirm one.
fn LinkTable.look_up(self, pair: Pair) -> Setting? {
  claim if result is some(last) {
    holds(@blocks, Link { a: pair.0, b: pair.1, last_setting: last })
  }

  claim every link: Link {
    if holds(@blocks, link) and (link.a, link.b) == pair { result == link.last_setting }
  }

  block = @blocks[@block_of(pair)]
  link = try block.links.get(block.position(pair))
  if (link.a, link.b) == pair { link.last_setting } else { none }
}

fn LinkTable.block_of(self, pair: Pair) -> Size {
  claim result < @blocks.size
  claim every at, block in @blocks { (at <= result) == (block.start <= pair) }

  @blocks.partition_point(block => block.start <= pair) - 1
}

// Where a pair's link is, or where it would go.
fn Block.position(self, pair: Pair) -> Size {
  claim result <= @links.size
  claim every at, link in @links { (at < result) == ((link.a, link.b) < pair) }

  @links.partition_point(link => (link.a, link.b) < pair)
}

fn Block.set(edit self, pair: Pair, last: Setting?) {
  proved require @start <= pair, pair.0 <= pair.1
  claim @start == old @start and @links.size <= old @links.size + 1
  claim every link: Link {
    @links.has(link)
      == if (link.a, link.b) == pair { last == link.last_setting } else { (old @links).has(link) }
  }

  at = @position(pair)
  if @links.get(at) is some(link) and (link.a, link.b) == pair { @links.remove(at) }
  if last is some(last_setting) {
    @links.insert(at, Link { a: pair.0, b: pair.1, last_setting })
  }
}

// Drops a block if it's empty, and halves it if it's full.
fn rebalance(edit blocks: List<Block>, at: Size) {
  proved require is_valid(blocks), at < blocks.size
  proved require every i, block in blocks { block.links.size < block_capacity + Int(i == at) }
  claim is_valid(blocks) and every block in blocks { block.links.size < block_capacity }
  claim every link: Link { holds(blocks, link) == holds(old blocks, link) }

  Block { start, links } = blocks[at]
  if links.is_empty() and at > 0 {
    blocks.remove(at)
  } else if links.size >= block_capacity {
    // Both halves are copied, so that neither keeps the full block's room.
    half = links.size / 2
    low = Block { start, links: links[..half] }
    high = Block { start: (links[half].a, links[half].b), links: links[half..] }

    blocks[at] = low
    blocks.insert(at + 1, high)
  }
}

spec fn holds(blocks: [Block], link: Link) -> Bool {
  any block in blocks { block.links.has(link) }
}

spec fn is_valid(blocks: [Block]) -> Bool {
  blocks.size > 0 and blocks[0].start == (0, 0) and are_blocks_in_order(blocks)
}

spec fn are_blocks_in_order(blocks: [Block]) -> Bool {
  every j in 0..blocks.size {
    every i in 0..j {
      blocks[i].start < blocks[j].start
        and every link in blocks[i].links { (link.a, link.b) < blocks[j].start }
    }
  }
}
