import ./orders { orders }

fn solved(order: Order) -> Job {
  var job = Job(order)
  for slice in order.solution { job.cut(slice) }

  job
}

test "every order can earn three stars, and none passes uncut" {
  order = orders[each(0..10)]
  var job = solved(order), uncut = Job(order)
  for tub in order.tubs {
    job.judge(tub)
    uncut.judge(tub)
  }

  expect job.stars() == 3 and uncut.stars() == 0
}

expect orders.size == 10 and Set.of(orders.map(order => order.id)).size == 10

test "everything starts well inside its block" {
  block = orders[each(0..10)].block
  discs = block.trinkets.map(it => it.disc) + [block.cherry.fruit(), block.cherry.stem_end()]
  for i, corner in block.corners {
    edge = block.corners[(i + 1) % block.corners.size] - corner
    for disc in discs {
      expect edge.cross(disc.center.vector() - corner) / edge.length() > F64(disc.radius) + 1.0
    }
  }
}

test "an order for two tubs needs a pass in each, with no slice between them" {
  var job = solved(orders[6])
  job.judge(:salty)
  job.judge(:salty)
  job.judge(:bitter)
  expect job.stars() == 0 and job.next_tub() == :fierce
  job.cut(Slice.at(270, 118))
  job.judge(:fierce)
  expect job.stars() == 0 and job.next_tub() == :salty
  job.judge(:salty)
  expect job.stars() > 0
}

test "a crooked stem and a wasteful slice each cost a star" {
  (slices, stars) =
    each(([Slice.at(308, 82), Slice.at(180, 69)], 2), ([Slice.at(308, 76), Slice.at(180, 55)], 1))
  var job = Job(orders[0])
  for slice in slices { job.cut(slice) }

  job.judge(:fierce)
  expect job.stars() == stars
}

fn leans(job: Job) -> List<(Tub, Int)> { job.passes.map(pass => (pass.tub, pass.showing.lean)) }

test "each tub keeps the lean of its own landing, through a failed drop and a repeated one" {
  var job = solved(orders[4])
  for tub in [Tub.bitter, :mild, :fierce, :bitter] { job.judge(tub) }

  expect leans(job) == [(:bitter, 2), (:fierce, -7)] and job.carving == solved(orders[4]).carving
}
