// The work on one order: the carving so far, and how it has done in each tub.
import ./carving { Carving, differ_by_shift }
import ./drop { Drop }
import ./forecast { Forecast }
import ./hull { Hull }
import ./orders { Order }
import ./showing { Showing }
import ./slice { Shift, Slice }
import ./survey { Survey }
import ./tub { Tub }

// A stem that leans by no more than this many degrees earns a star.
pub const plumb_lean = 3

pub type Stars = Int where 0 <= it <= 3
pub data Pass { tub: Tub, showing: Showing }

pub type Job {
  pub readonly order: Order,
  pub readonly carving: Carving,
  pub readonly passes: List<Pass>,
}
  claim @carving.cuts_left + @carving.slices.size == @order.cuts
  claim identical(@carving.block, @order.block)
  claim every pass in @passes { pass.showing.passes() }
  // Each pass holds the real landing, in its own tub, of the carving as it is now.
  claim every pass in @passes { lands_as(@carving, pass.tub, pass.showing) }
  claim every later in 0..@passes.size {
    every earlier in 0..later { @passes[earlier].tub != @passes[later].tub }
  }

// Whether a drop of the carving in this tub comes to rest, and shows the cherry just so.
pub spec fn lands_as(carving: Carving, tub: Tub, showing: Showing) -> Bool {
  hull = Hull(carving, tub)
  Drop(Survey(hull)).outcome is :rests(rest)
    and identical(showing, Showing(carving.block.cherry, hull, rest))
}

pub fn Job.new(take order: Order) -> Job {
  claim identical(result.order, order)
  claim result.carving.slices.is_empty() and result.passes.is_empty()

  Job { carving: Carving(order.block, order.cuts), order, passes: [] }
}

pub fn Job.cut(edit self, stroke: Slice) {
  claim succeeds == (old @carving.refusal(stroke) is none)

  // A drop says nothing about a shape that has changed since.
  claim if succeeds {
    @passes.is_empty() and @carving.cuts_left == old @carving.cuts_left - 1
  }

  claim if succeeds {
    @carving.slices == old @carving.slices + [stroke]
      or @carving.slices == old @carving.slices + [stroke.reversed()]
  }

  claim if fails { identical(self, old self) }
  claim identical(@order, old @order)

  @carving.cut(stroke)
  @passes.clear()
}

pub fn Job.undo(edit self) {
  claim @passes.is_empty() and identical(@order, old @order)
  claim @carving.slices == (old @carving.slices)[..max(old @carving.slices.size - 1, 0)]

  @carving.undo()
  @passes.clear()
}

pub fn Job.shift(edit self, picked: Int, shift: Shift) {
  claim if succeeds {
    @passes.is_empty() and differ_by_shift(old @carving, @carving, picked, shift)
  }

  claim if fails { identical(self, old self) }
  claim identical(@order, old @order)

  @carving.shift(picked, shift)
  @passes.clear()
}

// Gives the order another title and other hints.
pub fn Job.relabel(edit self, title: Str, take solution: List<Slice>) {
  claim identical(@carving, old @carving) and identical(@passes, old @passes)

  @order.title = title
  @order.solution = solution
}

// Drops the carving in a tub, and remembers if it passed.
pub fn Job.judge(edit self, tub: Tub) {
  // A carving that's called promising never fails, and no other passes.
  spec forecast = Forecast(old @carving.block.cherry, Survey(Hull(old @carving, tub)))
  claim @has_passed(tub) == (old @has_passed(tub) or forecast.is_promising())

  // A drop adds this tub's pass at most, and leaves everything else as it was.
  claim identical(@carving, old @carving) and identical(@order, old @order)
  claim every other: Tub { other == tub or @has_passed(other) == old @has_passed(other) }
  claim if forecast.landing is some(showing) and showing.passes() and not old @has_passed(tub) {
    identical(@passes, old @passes + [Pass { tub, showing }])
  } else {
    identical(@passes, old @passes)
  }

  survey = Survey(Hull(@carving, tub))
  :rests(rest) = Drop(survey).outcome else return
  showing = Showing(@carving.block.cherry, survey.hull, rest)
  if showing.passes() and not @has_passed(tub) { @passes.push(Pass { tub, showing }) }
}

pub fn Job.has_passed(self, tub: Tub) -> Bool { @passes.any(pass => pass.tub == tub) }
pub fn Job.next_tub(self) -> Tub? { @order.tubs.first_where(tub => not @has_passed(tub)) }
pub fn Job.is_served(self) -> Bool { @order.tubs.all(tub => @has_passed(tub)) }
pub fn Job.is_generous(self) -> Bool { @carving.percent_kept() >= @order.percent_to_keep }

pub fn Job.opening_tub(self) -> Tub {
  claim if @is_served() {
    result == @order.tubs[0]
  } else {
    any i, tub in @order.tubs {
      tub == result and not @has_passed(tub) and every j in 0..i { @has_passed(@order.tubs[j]) }
    }
  }

  @next_tub() else @order.tubs[0]
}

pub fn Job.is_plumb(self) -> Bool {
  @passes.all(pass => pass.showing.lean.abs() <= plumb_lean or not @order.tubs.has(pass.tub))
}

pub fn Job.stars(self) -> Stars {
  claim (result > 0) == every tub in @order.tubs {
    any pass in @passes { pass.tub == tub }
  }

  // A served order loses a star for a crooked stem in any ordered tub, and one for wasted ice.
  spec is_crooked = any pass in @passes {
    @order.tubs.has(pass.tub) and not (-3 <= pass.showing.lean <= 3)
  }

  spec is_wasteful = @carving.percent_kept() < @order.percent_to_keep
  claim if result > 0 {
    result == 3 - (if is_crooked { 1 } else { 0 }) - (if is_wasteful { 1 } else { 0 })
  }

  // Whatever was dropped before, the caterer never gets a carving that floats worse than its stars.
  claim every tub in @order.tubs {
    every showing: Showing {
      if result > 0 and lands_as(@carving, tub, showing) {
        showing.clearance > 0.0 and showing.lean.abs() <= (if result == 3 { 3 } else { 10 })
      }
    }
  }

  if not @is_served() { return 0 }
  1 + (if @is_plumb() { 1 } else { 0 }) + (if @is_generous() { 1 } else { 0 })
}
