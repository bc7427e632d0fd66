// Ranks the numbers from 0 by a small key. Those with the same key make a layer.

pub type Order {
  pub readonly item_by_rank: List<u32>,
  pub readonly rank_by_item: List<u32>,
  pub readonly layer_starts: List<Int>,  // This ends with the number of items.
  pub readonly keys: ProofOnly<List<u8>>,
}
  claim @item_by_rank.size == @keys.size and @rank_by_item.size == @keys.size
  // Each item has its own rank, and no rank is left over.
  claim every item, rank in @rank_by_item { rank < @keys.size and @item_by_rank[rank] == item }
  claim every rank, item in @item_by_rank { item < @keys.size and @rank_by_item[item] == rank }
  // A layer starts after all the items with smaller keys.
  claim @layer_starts.size >= 2 and @layer_starts[0] == 0 and @layer_starts.last() == @keys.size
  claim every start in @layer_starts { 0 <= start <= @keys.size }
  claim every layer in 1..@layer_starts.size { @layer_starts[layer - 1] <= @layer_starts[layer] }
  claim every layer, start in @layer_starts {
    every item, rank in @rank_by_item { (rank < start) == (@keys[item] < layer) }
  }

pub fn Order.new(keys: [u8], layer_count: Int) -> Order {
  proved require 1 <= layer_count <= 255 and keys.size <= 1 << 32
  proved require every key in keys { key < layer_count }
  claim never panics
  claim result.keys == keys and result.layer_starts.size == layer_count + 1

  layer_starts = find_layer_starts(keys, layer_count)
  var next_rank = copy layer_starts
  var item_by_rank = List.filled(keys.size, u32(0)), rank_by_item = List.filled(keys.size, u32(0))
  for item, key in keys {
    invariant every layer in 0..layer_count {
      next_rank[layer] == layer_starts[layer] + count_equal(keys[..item], layer)
        and layer_starts[layer] <= next_rank[layer] <= layer_starts[layer + 1]
    }

    invariant every done in 0..item {
      layer_starts[keys[done]] <= rank_by_item[done] < next_rank[keys[done]]
        and item_by_rank[rank_by_item[done]] == done
    }

    invariant every layer in 0..layer_count {
      every rank in layer_starts[layer]..next_rank[layer] {
        item_by_rank[rank] < item and rank_by_item[item_by_rank[rank]] == rank
      }
    }

    proof counts_grow(keys, item)
    prove next_rank[key] < layer_starts[key + 1] <= keys.size
    item_by_rank[next_rank[key]] = u32(item)
    rank_by_item[item] = u32(next_rank[key])
    next_rank[key] += 1
  }

  prove every layer in 0..layer_count { next_rank[layer] == layer_starts[layer + 1] }
  prove every rank, item in item_by_rank { item < keys.size and rank_by_item[item] == rank } by {
    layer = layer_of(layer_starts, rank)
    prove layer_starts[layer] <= rank < next_rank[layer]
  }

  Order { item_by_rank, rank_by_item, layer_starts, keys: proof_only(keys) }
}

fn find_layer_starts(keys: [u8], layer_count: Int) -> List<Int> {
  proved require 1 <= layer_count <= 255 and every key in keys { key < layer_count }
  claim never panics
  claim result.size == layer_count + 1 and result[0] == 0 and result[layer_count] == keys.size
  claim every layer in 0..layer_count {
    result[layer + 1] == result[layer] + count_equal(keys, layer)
  }

  claim every later in 0..result.size {
    every layer in 0..=later { result[layer] <= result[later] }
  }

  var sizes = List.filled(layer_count, 0)
  for item, key in keys {
    invariant every layer in 0..layer_count { sizes[layer] == count_equal(keys[..item], layer) }

    sizes[key] += 1
  }

  var starts: List<Int> = [0]
  for layer, size in sizes {
    invariant starts[layer] == count_below(keys, layer)

    starts.push(starts[layer] + size)
  }

  starts
}

spec fn count_equal(keys: [u8], layer: Int) -> Int { keys.count(key => key == layer) }

spec fn count_below(keys: [u8], layer: Int) -> Int { keys.count(key => key < layer) }

spec fn layer_of(starts: [Int], rank: Int) -> Int {
  require starts.size >= 1 and starts[0] <= rank < starts[starts.size - 1]
  claim 0 <= result < starts.size - 1 and starts[result] <= rank < starts[result + 1]

  if starts[starts.size - 2] <= rank {
    starts.size - 2
  } else {
    layer_of(starts[..starts.size - 1], rank)
  }
}

proof fn counts_grow(keys: [u8], item: Int) {
  require 0 <= item < keys.size
  claim every layer in 0..256 {
    count_equal(keys[..item + 1], layer)
      == count_equal(keys[..item], layer) + Int(keys[item] == layer)
  }

  claim count_equal(keys[..item], keys[item]) < count_equal(keys, keys[item])
}
