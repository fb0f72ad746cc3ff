// Lets her order decide among the choices that are as good as the best that was found.
part of search

import ../course { positions }

// One lesson's search gets only a share of the steps, so that some are left for the others.
const steps_to_settle_all = 200_000
const steps_to_settle_one = 50_000

// Settles each lesson in this order, and promises it if some choice that's as good as `best` has
// it, along with those promised so far. If the steps run out, that's only so for the ones at the
// front.
fn Search.favor_her_order(take self, order: [LessonId], take best: Work) -> Work {
  places = positions(@items.map(item => item.id))
  var steps = 0
  for id in order {
    if steps >= steps_to_settle_all { break }
    at = places[id]
    if @items[at].standing == :stored { continue }
    has_needs = @items[at].needs.all(need => best.ids.has(@items[need].id))
    if not has_needs or @items[at].cost > @unspent {
      @settle(at, :ruled_out)
      continue
    }

    @settle(at, :promised)
    if best.ids.has(id) { continue }
    other = @run(steps_to_settle_one, target: best.score)
    steps += other.steps
    if other.best.score >= best.score { best = other.best } else { @settle(at, :ruled_out) }
  }

  best
}

// An item is paid for just as long as it's promised.
fn Search.settle(edit self, at: Size, standing: Standing) {
  if @items[at].standing == :promised { @unspent += @items[at].cost }
  if standing == :promised { @unspent -= @items[at].cost }
  @items[at].standing = standing
}
