import random
import ./creation { lacks }
import ./job { Job }
import ./orders { orders }
import ./samples { heavy_plan, tea_design, zoe_plan }

fn after(changes: [Change]) -> Creation {
  var draft = Creation("own", Plan { title: "Mine", design: tea_design })
  for change in changes { draft = changed(draft, change) }

  draft
}

fn reason(changes: [Change]) -> Text {
  _ = after(changes) catch Objection(objection) { return objection.reason() }
  "accepted"
}

test "changes build up a design, each touching only what it names" {
  draft = after([
    :stem(360), :cherry(-30, 45), :add(:cork), :add(:stone), :inset(1, 75, 40, 25), :remove(0),
    :add(:stone), :inset(1, 75, -40, 25), :add(:cork), :inset(2, -30, 10, 10), :tub(:salty, true),
    :tub(:mild, true), :tub(:mild, true), :tub(:fierce, false), :percent_to_keep(60),
    :title("Heavy going"),
  ])

  expect draft.plan == Plan { ..heavy_plan, hints: none }
  expect after([:outline("twins"), :cuts(1)]).order.block.corners == orders[6].block.corners
}

test "each limit is taken, and what's past it is refused with its reason" {
  (radius, cuts) = ("A radius has to be from 10 to 25 mm.", "An order allows from 1 to 4 cuts.")
  percent = "The ice to keep has to be from 50 to 99%."
  expect [9, 10, 25, 26].map(it => reason([:add(:cork), :inset(0, -50, 0, it)]))
    == [radius, "accepted", "accepted", radius]
  expect [0, 1, 4, 5].map(it => reason([:cuts(it)])) == [cuts, "accepted", "accepted", cuts]
  expect [49, 50, 99, 100].map(it => reason([:percent_to_keep(it)]))
    == [percent, "accepted", "accepted", percent]
  expect reason([:tub(:fierce, false)]) == "An order needs at least one tub."
  expect reason([:title(" ")]) == "A title needs 1 to 40 characters, not all blank."
  expect reason([:add(:cork), :add(:stone), :add(:cork), :add(:stone)])
    == "There's room for only three stones and corks in all."
}

test "a refusal names the things that are in the way" {
  outside = "has to be wholly inside the ice, clear of its edge."
  expect reason([:cherry(Int.max_value(), 0)]) == "The cherry {outside}"
  expect reason([:cherry(80, -40), :outline("picnic")]) == "The cherry {outside}"
  expect reason([:cherry(0, 46), :stem(0)]) == "The stem {outside}"
  expect reason([:add(:stone), :cherry(0, 20)]) == "The stone would touch the cherry."
  expect reason([:add(:cork), :add(:cork), :inset(1, 20, 0, 10)]) == "One cork would touch another."
}

expect changed(Creation("own", zoe_plan), :title("Other")) fails Objection.is_finished

fn drawn_change(edit rng: random.Rng, insets: Int) -> Change {
  (x, y) = (rng.below(241) - 120, rng.below(241) - 120)
  match rng.below(8) {
    0 => :outline(orders[rng.below(10)].id)
    1 => :cherry(x, y)
    2 => :stem(rng.below(360))
    3 => :tub(Tub.all[rng.below(4)], x > 0)
    4 if insets > 0 and x > 60 => :remove(rng.below(insets))
    _ if insets > 0 and rng.below(4) > 0 => :inset(rng.below(insets), x, y, 10 + rng.below(16))
    else => :add(if x > 0 { :stone } else { :cork })
  }
}

test "there's always a place for a third thing, and whatever is designed can be dropped" {
  set_time_limit(120s)
  var rng = random.new(each(0..4)), draft = after([])
  for _ in 0..150 {
    insets = draft.plan.design.insets.size
    change = drawn_change(edit rng, insets)
    draft = changed(draft, change) catch _ {
      expect change is not :add(_) or insets == 3
      continue
    }

    expect not lacks(Job(draft.order)).is_empty()
  }
}
