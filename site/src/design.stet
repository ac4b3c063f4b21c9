// All that a player chooses for an order of their own, apart from its title.
import json { Json }
import ./block { Block, Cherry, Material, Trinket, stem_radius }
import ./orders { Order, orders }
import ./slice { Disc, Point }
import ./tub { Tub }
import ./vector { Vector }

pub const most_insets = 3

// An outline's corners aren't exact, so a gap of fewer millimeters than this is a touch.
const hairline = 1e-9

pub type InsetRadius = Int where 10 <= it <= 25
pub type CutCount = Int where 1 <= it <= 4
pub type PercentToKeep = Int where 50 <= it <= 99

// In degrees to the right of straight up.
pub type Direction = Int where -179 <= it <= 180

// A stone or a cork, in one of the sizes that a player may choose.
pub data Inset is Json { material: Material, center: Point, radius: InsetRadius }

// `outline` is the id of the caterer's order that has it.
pub data Design is Json {
  outline: Text,
  cherry: Point,
  stem: Direction,
  insets: List<Inset>,
  tubs: List<Tub>,
  cuts: CutCount,
  percent_to_keep: PercentToKeep,
}

pub type Thing = cherry | stem | inset(Material)

pub type Flaw =
  | unknown_outline
  | bad_tubs
  | too_many_insets
  | outside(Thing)
  | touching(Thing, Thing)

pub fn direction(degrees: Int) -> Direction {
  claim (result - degrees) % 360 == 0

  turn = degrees.floor_mod(360)
  if turn > 180 { turn - 360 } else { turn }
}

// This is for one of the caterer's orders.
pub fn Design.new(order: Order) -> Design {
  block = order.block
  source = orders.first_where(it => it.block.corners == block.corners) else panic("no such outline")
  Design {
    outline: source.id,
    cherry: block.cherry.center,
    stem: direction(-block.cherry.bearing().round().to_int_clamped(-180, 180)),
    insets: block.trinkets.map(it => Inset {
      material: it.material,
      center: it.disc.center,
      radius: it.disc.radius,
    }),
    tubs: order.tubs,
    cuts: order.cuts,
    percent_to_keep: order.percent_to_keep,
  }
}

pub fn Inset.disc(self) -> Disc { Disc { center: @center, radius: @radius } }
pub fn Design.whole_cherry(self) -> Cherry { Cherry(@cherry, -F64(@stem)) }

fn Design.corners(self) -> List<Vector>? {
  orders.first_where(it => it.id == @outline)?.block.corners
}

pub fn Design.block(self) -> Block {
  Block {
    corners: @corners() else panic("no such outline"),
    cherry: @whole_cherry(),
    trinkets: @insets.map(it => Trinket { material: it.material, disc: it.disc() }),
  }
}

// It makes no difference in what order the stones and corks were added.
pub fn Design.is_same(self, other: Design) -> Bool {
  Design { ..self, insets: [] } == Design { ..other, insets: [] }
    and @insets.all(it => other.insets.has(it))
    and other.insets.all(it => @insets.has(it))
}

// The rules of design, apart from those that the types keep.
pub spec fn is_sound(design: Design) -> Bool {
  cherry = design.whole_cherry()
  design.corners() is some(corners)
    and design.tubs.size >= 1
    and design.tubs == in_order(design.tubs)
    and design.insets.size <= 3
    and is_inside(cherry.fruit(), corners)
    and is_inside(cherry.stem_end(), corners)
    and every i, inset in design.insets {
      is_inside(inset.disc(), corners)
        and are_apart(inset.disc(), cherry.fruit())
        and clears_stem(inset.disc(), cherry)
        and every j in 0..i { are_apart(inset.disc(), design.insets[j].disc()) }
    }
}

pub fn Design.flaw(self) -> Flaw? {
  claim (result is none) == is_sound(self)

  corners = @corners() else return :unknown_outline
  if @tubs.is_empty() or @tubs != in_order(@tubs) { return :bad_tubs }
  if @insets.size > most_insets { return :too_many_insets }

  // An outline is convex, so the stem is inside if both of its ends are.
  cherry = @whole_cherry()
  if not is_inside(cherry.fruit(), corners) { return :outside(:cherry) }
  if not is_inside(cherry.stem_end(), corners) { return :outside(:stem) }
  for i, inset in @insets {
    (disc, thing) = (inset.disc(), Thing.inset(inset.material))
    if not is_inside(disc, corners) { return :outside(thing) }
    if not are_apart(disc, cherry.fruit()) { return :touching(thing, :cherry) }
    if not clears_stem(disc, cherry) { return :touching(thing, :stem) }
    if @insets[..i].first_where(it => not are_apart(disc, it.disc())) is some(other) {
      return :touching(thing, :inset(other.material))
    }
  }

  none
}

// Each tub once, from the mildest.
pub fn in_order(tubs: [Tub]) -> List<Tub> { Tub.all.filter(tub => tubs.has(tub)) }

fn is_inside(disc: Disc, corners: [Vector]) -> Bool {
  for i, corner in corners {
    edge = corners[(i + 1) % corners.size] - corner
    depth = edge.cross(disc.center.vector() - corner) / edge.length()
    if depth < F64(disc.radius) + hairline { return false }
  }

  true
}

fn are_apart(one: Disc, other: Disc) -> Bool {
  (dx, dy) = (one.center.x - other.center.x, one.center.y - other.center.y)
  reach = one.radius + other.radius
  dx * dx + dy * dy > reach * reach
}

fn clears_stem(disc: Disc, cherry: Cherry) -> Bool {
  (dx, dy) = (cherry.tip.x - cherry.center.x, cherry.tip.y - cherry.center.y)
  (x, y) = (disc.center.x - cherry.center.x, disc.center.y - cherry.center.y)
  (along, across, squared) = (dx * x + dy * y, dx * y - dy * x, dx * dx + dy * dy)
  if along <= 0 {
    return are_apart(disc, Disc { center: cherry.center, radius: stem_radius })
  }

  if along >= squared { return are_apart(disc, cherry.stem_end()) }
  reach = disc.radius + stem_radius
  across * across > reach * reach * squared
}
