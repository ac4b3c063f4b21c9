// A block and the slices that have been taken off it.
import ./block { Block, Cherry, Material, Trinket }
import ./polygon
import ./slice {
  Shift, Slice, is_shifted, separates, shift_has_opposite, shift_keeps_side, touches,
}
import ./vector { Vector }

// A slice that takes off fewer square millimeters than this has missed, and costs nothing.
const least_shaving = 1.0

pub type Refusal = no_cuts_left | touches_cherry | hits(Material) | misses

// Why a shift can't be made. `spoils` has the position of the first slice that couldn't then have
// been taken, which is the shifted one or a later one.
pub type Obstacle = no_slice | off_grid | spoils(Int, Refusal)

pub type Carving {
  pub readonly block: Block,
  pub readonly cuts_allowed: Size,
  pub readonly cuts_left: Size,
  pub readonly slices: List<Slice>,
}
  claim @cuts_left + @slices.size == @cuts_allowed
  claim every slice in @slices {
    slice.spares(@block.cherry.fruit()) and slice.spares(@block.cherry.stem_end())
  }
  // No slice goes through a stone or a cork. Its line only crosses one that's already off, whole.
  claim every trinket in @block.trinkets {
    every i, slice in @slices {
      not touches(slice, trinket.disc) or any j in 0..i { takes_off(@slices[j], trinket, @block) }
    }
  }
  // Each slice took off at least a square millimeter, so it would be accepted again.
  claim every i, slice in @slices {
    not (polygon.measure(slice.reversed().trim(outline_after(@block, @slices[..i]))).area < 1.0)
  }

// Whether the whole trinket is on the other side of the line from the cherry.
pub spec fn takes_off(line: Slice, trinket: Trinket, block: Block) -> Bool {
  not touches(line, trinket.disc) and separates(line, trinket.disc.center, block.cherry.center)
}

pub spec fn touches_cherry(line: Slice, cherry: Cherry) -> Bool {
  touches(line, cherry.fruit())
    or touches(line, cherry.stem_end())
    or separates(line, cherry.center, cherry.tip)
}

pub fn Carving.new(take block: Block, cuts: Size) -> Carving {
  claim result.cuts_allowed == cuts and result.cuts_left == cuts
  claim identical(result.block, block)

  Carving { block, cuts_allowed: cuts, cuts_left: cuts, slices: [] }
}

pub fn Carving.outline(self) -> List<Vector> { outline_after(@block, @slices) }

fn outline_after(block: Block, slices: [Slice]) -> List<Vector> {
  var corners = copy block.corners
  for slice in slices { corners = slice.trim(corners) }

  corners
}

// The trinkets that haven't been sliced away.
pub fn Carving.trinkets(self) -> List<Trinket> {
  claim every trinket in result { @block.trinkets.has(trinket) }
  claim every trinket in @block.trinkets {
    result.has(trinket) != any slice in @slices { takes_off(slice, trinket, @block) }
  }

  @block.trinkets.filter(trinket => @slices.all(slice => slice.spares(trinket.disc)))
}

pub fn Carving.percent_kept(self) -> Int {
  share = polygon.measure(@outline()).area / polygon.measure(@block.corners).area
  (share * 100.0).round().to_int_clamped(0, 100)
}

// Whichever way a stroke was drawn, the piece that has the cherry is the one to keep.
pub fn facing(stroke: Slice, cherry: Cherry) -> Slice {
  if stroke.side(cherry.center) > 0 { stroke } else { stroke.reversed() }
}

// Returns the piece that a stroke would take off.
pub fn Carving.offcut(self, stroke: Slice) -> List<Vector> {
  facing(stroke, @block.cherry).reversed().trim(@outline())
}

pub fn Carving.refusal(self, stroke: Slice) -> Refusal? {
  // A fair slice is accepted, and no other is.
  spec misses = stroke.from == stroke.to or polygon.measure(@offcut(stroke)).area < 1.0
  claim (result is none)
    == (@cuts_left > 0
      and not misses
      and not touches_cherry(stroke, @block.cherry)
      and every trinket in @trinkets() { not touches(stroke, trinket.disc) })

  // The reason that the player is given is true.
  claim match result {
    some(:no_cuts_left) => @cuts_left == 0
    some(:touches_cherry) => touches_cherry(stroke, @block.cherry)
    some(:hits(material)) => any trinket in @trinkets() {
      trinket.material == material and touches(stroke, trinket.disc)
    }
    some(:misses) => misses
    none => true
  }

  cherry = @block.cherry
  slice = facing(stroke, cherry)
  if @cuts_left == 0 { return :no_cuts_left }
  if stroke.from == stroke.to { return :misses }
  if not slice.spares(cherry.fruit()) or not slice.spares(cherry.stem_end()) {
    return :touches_cherry
  }

  for trinket in @trinkets() {
    is_clear = slice.spares(trinket.disc) or slice.reversed().spares(trinket.disc)
    if not is_clear { return :hits(trinket.material) }
  }

  if polygon.measure(@offcut(stroke)).area < least_shaving { :misses } else { none }
}

pub fn Carving.cut(edit self, stroke: Slice) {
  claim succeeds == (old @refusal(stroke) is none)
  claim if fails { identical(self, old self) }
  claim if succeeds { @cuts_left == old @cuts_left - 1 }
  claim if succeeds {
    @slices == old @slices + [stroke] or @slices == old @slices + [stroke.reversed()]
  }

  claim identical(@block, old @block)

  if @refusal(stroke) is some(reason) { fail reason }
  @slices.push(facing(stroke, @block.cherry))
  @cuts_left -= 1
}

// Freezes the last piece back on, which gives back its cut.
pub fn Carving.undo(edit self) {
  claim @slices == (old @slices)[..max(old @slices.size - 1, 0)]
  claim @cuts_allowed == old @cuts_allowed and identical(@block, old @block)

  if @slices.pop() is not none { @cuts_left += 1 }
}

// Whether the carvings differ only by that shift of the slice at `picked`.
pub spec fn differ_by_shift(before: Carving, after: Carving, picked: Int, shift: Shift) -> Bool {
  identical(after.block, before.block)
    and after.cuts_allowed == before.cuts_allowed
    and after.cuts_left == before.cuts_left
    and 0 <= picked < before.slices.size
    and is_shifted(before.slices[picked], after.slices[picked], shift)
    and every i, slice in before.slices { i == picked or after.slices[i] == slice }
}

// A shift can change what later slices take, so they're all taken again, under the usual rules.
pub fn Carving.shift(edit self, picked: Int, shift: Shift) {
  claim if succeeds { differ_by_shift(old self, self, picked, shift) }
  claim if fails { identical(self, old self) }

  // No shift that would leave a fair carving is refused.
  claim every fair: Carving {
    if differ_by_shift(old self, fair, picked, shift) { succeeds }
  }

  // Whatever shift came before, its opposite is accepted, and gives back the very same carving.
  claim every earlier: Carving {
    every first: Shift {
      if first != shift and differ_by_shift(earlier, old self, picked, first) {
        succeeds and identical(self, earlier)
      }
    }
  }

  prove every earlier: Carving {
    every first: Shift {
      if first != shift and differ_by_shift(earlier, self, picked, first) {
        differ_by_shift(self, earlier, picked, shift)
      }
    }
  } by {
    if 0 <= picked < min(earlier.slices.size, @slices.size) {
      shift_has_opposite(earlier.slices[picked], @slices[picked], first, shift)
    }
  }

  line = @slices.get(picked) else fail Obstacle.no_slice
  var lines = copy @slices
  lines[picked] = line.shifted(shift) else fail Obstacle.off_grid
  proof shift_keeps_side(line, lines[picked], shift, @block.cherry.fruit())
  prove every fair: Carving {
    if differ_by_shift(self, fair, picked, shift) { fair.slices == lines }
  }

  var again = Carving(copy @block, @cuts_allowed)
  for at, slice in lines {
    invariant again.slices == lines[..at]

    prove every fair: Carving {
      if differ_by_shift(self, fair, picked, shift) { again.refusal(slice) is none }
    } by {
      is_accepted_again(fair, again, at)
    }

    again.cut(slice) catch reason { fail Obstacle.spoils(at, reason) }
  }

  self = again
}

// A carving that has just another's first few slices will accept the next of them.
pub proof fn is_accepted_again(whole: Carving, part: Carving, next: Int) {
  claim if identical(part.block, whole.block)
      and part.cuts_allowed == whole.cuts_allowed
      and 0 <= next < whole.slices.size
      and part.slices == whole.slices[..next] {
    part.refusal(whole.slices[next]) is none
  }
}
