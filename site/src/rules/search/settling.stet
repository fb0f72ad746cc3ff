// Lets her order decide among the choices that are as good as the best that was found.
part of search

import ../course { positions }

// Settles each lesson in this order, and promises it if some choice that's as good as `best` has
// it, along with those promised so far. If the steps run out, that's only so for the ones at the
// front.
fn Search.favor_her_order(take self, order: [LessonId], take best: Outcome) -> Set<LessonId> {
  places = positions(@items.map(item => item.id))
  var steps = 0
  for id in order {
    if steps >= max_steps { break }
    at = places[id]
    if @items[at].standing == :stored { continue }
    if @items[at].cost > @unspent
        or not @items[at].needs.all(need => best.ids.has(@items[need].id)) {
      @settle(at, :ruled_out)
      continue
    }

    @settle(at, :promised)
    if best.ids.has(id) { continue }
    other = @run(quick_steps, target: best.score)
    steps += other.steps
    if other.score >= best.score { best = other } else { @settle(at, :ruled_out) }
  }

  best.ids
}

// An item is paid for just as long as it's promised.
fn Search.settle(edit self, at: Size, standing: Standing) {
  if @items[at].standing == :promised { @unspent += @items[at].cost }
  if standing == :promised { @unspent -= @items[at].cost }
  @items[at].standing = standing
}
