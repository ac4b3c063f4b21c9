// A block and the slices that have been taken off it.
import ./block { Block, Cherry, Material, Trinket }
import ./polygon
import ./slice { Slice }
import ./vector { Vector }

// A slice that takes off fewer square millimeters than this has missed, and costs nothing.
const least_shaving = 1.0

pub type Refusal = no_cuts_left | touches_cherry | hits(Material) | misses

pub type Carving {
  pub readonly block: Block,
  pub readonly cuts_allowed: Size,
  pub readonly cuts_left: Size,
  pub readonly slices: List<Slice>,
}
  claim @cuts_left + @slices.size == @cuts_allowed
  claim every slice in @slices {
    slice.spares(@block.cherry.fruit()) and slice.spares(@block.cherry.stem_end())
  }

pub fn Carving.new(take block: Block, cuts: Size) -> Carving {
  claim result.cuts_allowed == cuts and result.cuts_left == cuts
  claim identical(result.block, block)

  Carving { block, cuts_allowed: cuts, cuts_left: cuts, slices: [] }
}

pub fn Carving.outline(self) -> List<Vector> {
  var corners = copy @block.corners
  for slice in @slices { corners = slice.trim(corners) }

  corners
}

// The trinkets that haven't been sliced away.
pub fn Carving.trinkets(self) -> List<Trinket> {
  @block.trinkets.filter(trinket => @slices.all(slice => slice.spares(trinket.disc)))
}

pub fn Carving.percent_kept(self) -> Int {
  share = polygon.measure(@outline()).area / polygon.measure(@block.corners).area
  (share * 100.0).round().to_int_clamped(0, 100)
}

// Whichever way a stroke was drawn, the piece that has the cherry is the one to keep.
pub fn facing(stroke: Slice, cherry: Cherry) -> Slice {
  if stroke.side(cherry.center) > 0 { stroke } else { stroke.reversed() }
}

// Returns the piece that a stroke would take off.
pub fn Carving.offcut(self, stroke: Slice) -> List<Vector> {
  facing(stroke, @block.cherry).reversed().trim(@outline())
}

pub fn Carving.refusal(self, stroke: Slice) -> Refusal? {
  cherry = @block.cherry
  slice = facing(stroke, cherry)
  if @cuts_left == 0 { return :no_cuts_left }
  if stroke.from == stroke.to { return :misses }
  if not slice.spares(cherry.fruit()) or not slice.spares(cherry.stem_end()) {
    return :touches_cherry
  }

  for trinket in @trinkets() {
    is_clear = slice.spares(trinket.disc) or slice.reversed().spares(trinket.disc)
    if not is_clear { return :hits(trinket.material) }
  }

  if polygon.measure(@offcut(stroke)).area < least_shaving { :misses } else { none }
}

pub fn Carving.cut(edit self, stroke: Slice) {
  claim succeeds == (old @refusal(stroke) is none)
  claim if fails { identical(self, old self) }
  claim if succeeds { @cuts_left == old @cuts_left - 1 }
  claim if succeeds {
    @slices == old @slices + [stroke] or @slices == old @slices + [stroke.reversed()]
  }

  claim identical(@block, old @block)

  if @refusal(stroke) is some(reason) { fail reason }
  @slices.push(facing(stroke, @block.cherry))
  @cuts_left -= 1
}

// Freezes the last piece back on, which gives back its cut.
pub fn Carving.undo(edit self) {
  claim @slices == (old @slices)[..max(old @slices.size - 1, 0)]
  claim @cuts_allowed == old @cuts_allowed and identical(@block, old @block)

  if @slices.pop() is not none { @cuts_left += 1 }
}
