// Puts layers in order from the bottom up, or finds a loop among them, by a depth-first search.
//
// The graph library finds the same order, but doesn't claim that its cycles are real.

// Each of these layers lies directly over the next, and the last over the first.
pub data Cycle { layers: List<Int> }

pub spec fn is_cycle(belows: [List<Int>], layers: [Int]) -> Bool {
  layers.size > 0 and every i, layer in layers {
    next = if i + 1 < layers.size { layers[i + 1] } else { layers[0] }
    0 <= layer < belows.size
      and belows[layer].has(next)
      and every earlier in 0..i { layers[earlier] != layer }
  }
}

// `layers` goes from the bottom up, and `positions` says where each layer is in it.
pub data Order { layers: List<Size>, positions: List<Size> }

pub spec fn Order.sorts(self, belows: [List<Int>]) -> Bool {
  @positions.size == belows.size
    and (every position, layer in @layers { layer < belows.size and @positions[layer] == position })
    and every layer, position in @positions {
      position < @layers.size and @layers[position] == layer and every lower in belows[layer] {
        0 <= lower < belows.size and @positions[lower] < position
      }
    }
}

type Progress = unseen | on_path(depth: Size) | placed(position: Size)

// A layer on the way down, and how many of those below it are known to be placed.
data Step { layer: Size, done: Size }

type Search { belows: [List<Int>], progress: List<Progress>, path: List<Step>, placed: List<Size> }
  claim @progress.size == @belows.size
  claim every below in @belows {
    every lower in below { 0 <= lower < @belows.size }
  }
  claim every position, layer in @placed {
    layer < @belows.size and @progress[layer] is :placed(at) and at == position
  }
  claim every depth, step in @path {
    step.layer < @belows.size
      and @progress[step.layer] is :on_path(at)
      and at == depth
      and step.done <= @belows[step.layer].size
      and every i in 0..step.done { @progress[@belows[step.layer][i]] is :placed(_) }
  }
  claim every depth in 1..@path.size { @belows[@path[depth - 1].layer].has(@path[depth].layer) }
  claim every layer, progress in @progress {
    match progress {
      :unseen => true
      :on_path(depth) => depth < @path.size and @path[depth].layer == layer
      :placed(position) => position < @placed.size
        and @placed[position] == layer
        and every lower in @belows[layer] { @progress[lower] is :placed(at) and at < position }
    }
  }

spec fn Search.left_at_end(self) -> Int {
  if @path.last() is some(step) { @belows[step.layer].size - step.done } else { 0 }
}

// Places a layer, after all that's beneath it.
fn Search.place(edit self, top: Size) {
  require top < @belows.size and @path.is_empty()
  claim @belows == old @belows
  claim if succeeds { @path.is_empty() and @progress[top] is :placed(_) }
  claim every layer in 0..@belows.size {
    if (old @progress)[layer] is :placed(_) { @progress[layer] is :placed(_) }
  }

  claim if fails cycle { is_cycle(@belows, cycle.layers) }
  claim terminates

  if @progress[top] is :placed(_) { return }
  @progress[top] = :on_path(0)
  @path.push(Step { layer: top, done: 0 })
  while @path.last() is some(step) {
    decreases (@progress.count(each => each is :unseen), @path.size, @left_at_end())

    lower = @belows[step.layer].get(step.done) else {
      @progress[step.layer] = :placed(@placed.size)
      @placed.push(step.layer)
      _ = @path.pop()
      continue
    }

    match @progress[lower] {
      :placed(_) => @path[@path.size - 1].done += 1
      :on_path(depth) => fail Cycle { layers: @path[depth..].map(each => Int(each.layer)) }
      :unseen => {
        @progress[lower] = :on_path(@path.size)
        @path.push(Step { layer: lower, done: 0 })
      }
    }
  }
}

// `belows` has the layers that each was laid directly over. Fails with a Cycle.
pub fn bottom_up(belows: [List<Int>]) -> Order {
  require belows.all(below => below.all(lower => 0 <= lower < belows.size))
  claim if succeeds { result.sorts(belows) }
  claim if fails cycle { is_cycle(belows, cycle.layers) }
  claim terminates
  claim never panics

  var search = Search { belows, progress: List.filled(belows.size, :unseen), path: [], placed: [] }
  for top in 0..belows.size {
    invariant every done in 0..top { search.progress[done] is :placed(_) }

    search.place(top)
  }

  positions = search.progress.map(progress => if progress is :placed(at) { at } else { never })
  Order { layers: search.placed, positions }
}
