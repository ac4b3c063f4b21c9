// The changes that a player can ask of a draft, and why one is refused.
import ./block { Material }
import ./creation { Creation, Fault, Plan, longest_title }
import ./design {
  CutCount, Design, Flaw, Inset, InsetRadius, PercentToKeep, Thing, direction, in_order,
}
import ./slice { Coordinate, Point }
import ./tub { Tub }

const new_radius = 10

// The figures are as they were typed or dragged, so they may be out of range.
pub type Change =
  | title(Text)
  | outline(Text)
  | cherry(x: Int, y: Int)
  | stem(degrees: Int)
  | add(Material)
  | inset(at: Int, x: Int, y: Int, radius: Int)
  | remove(at: Int)
  | tub(Tub, is_ordered: Bool)
  | cuts(Int)
  | percent_to_keep(Int)

pub type Objection = fault(Fault) | is_finished | not_whole | bad_radius | bad_cuts | bad_percent

// Where a change was asked for, which is where its refusal is shown.
pub type Section = canvas | title | outline | cherry | inset(Int) | insets | tubs | limits

// Returns the draft as it would be after the change.
pub fn changed(draft: Creation, change: Change) -> Creation {
  // A finished order can't be changed, and no change finishes one.
  claim if succeeds {
    draft.is_draft() and result.is_draft() and result.order.id == draft.order.id
  }

  claim if succeeds {
    match change {
      :title(title) => result.plan == Plan { ..draft.plan, title }
      else => result.plan.title == draft.plan.title
    }
  }

  if not draft.is_draft() { fail Objection.is_finished }
  var plan = copy draft.plan
  match change {
    :title(title) => plan.title = title
    :outline(id) => plan.design.outline = id
    :cherry(x, y) => plan.design.cherry = place(:cherry, x, y)
    :stem(degrees) => plan.design.stem = direction(degrees)
    :add(material) => plan.design.insets.push(new_inset(plan.design, material))
    :inset(at, x, y, radius) => {
      edit inset = plan.design.insets[at]
      inset.center = place(:inset(inset.material), x, y)
      inset.radius = InsetRadius.of(radius) else fail Objection.bad_radius
    }
    :remove(at) => _ = plan.design.insets.remove(at)
    :tub(tub, true) => plan.design.tubs = in_order(plan.design.tubs + [tub])
    :tub(tub, false) => plan.design.tubs.retain(other => other != tub)
    :cuts(count) => plan.design.cuts = CutCount.of(count) else fail Objection.bad_cuts
    :percent_to_keep(percent) =>
      plan.design.percent_to_keep = PercentToKeep.of(percent) else fail Objection.bad_percent
  }

  Creation(draft.order.id, plan) catch fault { fail Objection.fault(fault) }
}

fn place(thing: Thing, x: Int, y: Int) -> Point {
  (some(across), some(up)) =
    (Coordinate.of(x), Coordinate.of(y)) else fail Objection.fault(:flaw(:outside(thing)))
  Point(across, up)
}

// It goes in the free place on a coarse grid that is nearest to the middle. There is none only for
// a fourth, which is then refused.
fn new_inset(design: Design, material: Material) -> Inset {
  places = List.filled_by(81, i => Point(i % 9 * 25 - 100, i / 9 * 25 - 100))
  insets = places
    .sorted_by(it => it.x * it.x + it.y * it.y)
    .map(center => Inset { material, center, radius: new_radius })
  insets.first_where(
    it => Design { ..copy design, insets: copy design.insets + [it] }.flaw() is none
  ) else insets[0]
}

pub fn Objection.reason(self) -> Text {
  match self {
    :fault(:bad_title) => "A title needs 1 to {longest_title} characters, not all blank."
    :fault(:flaw(flaw)) => describe(flaw)
    :fault(:unfinishable) | :is_finished => "A finished order can't be changed, only copied."
    :not_whole => "That has to be a whole number."
    :bad_radius => "A radius has to be from 10 to 25 mm."
    :bad_cuts => "An order allows from 1 to 4 cuts."
    :bad_percent => "The ice to keep has to be from 50 to 99%."
  }
}

fn describe(flaw: Flaw) -> Text {
  match flaw {
    :unknown_outline => "The outline has to be one of the caterer's."
    :bad_tubs => "An order needs at least one tub."
    :too_many_insets => "There's room for only three stones and corks in all."
    :outside(thing) => "The {name(thing)} has to be wholly inside the ice, clear of its edge."
    :touching(one, other) if one == other => "One {name(one)} would touch another."
    :touching(one, other) => "The {name(one)} would touch the {name(other)}."
  }
}

table name(thing: Thing) -> Str {
  :cherry        => "cherry"
  :stem          => "stem"
  :inset(:stone) => "stone"
  :inset(:cork)  => "cork"
}
