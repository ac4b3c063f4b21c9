import random
import ./design { Design }
import ./samples { heavy_plan, tea_design, worked, zoe_plan }
import ./slice { Slice }
import ./tub { Tub }

test "a link gives the order that was finished" {
  plan = each(zoe_plan, heavy_plan)
  expect read_link(write_link(plan), "own").order == Creation("own", plan).order
}

// A control character takes six bytes in JSON, which no other does.
test "the longest link leaves 700 characters for the site's address, and needs no escapes" {
  link = write_link(Plan {
    title: "\u{1}".repeat(40),
    design: Design { ..heavy_plan.design, outline: "acrobats", stem: -179, tubs: Tub.all },
    hints: List.filled(4, Slice(-2000, -2000, -2000, -2000)),
  })

  expect link.size < 1300
  expect link.bytes[prefix.size..].all(it => it is 'a'..='z' | 'A'..='Z' | '0'..='9' | '-' | '_')
}

test "a link that's cut short anywhere can't be read" {
  link = write_link(zoe_plan)
  for size in 0..link.size {
    expect read_link(link.first_bytes(size), "own") fails LinkError.unreadable
  }
}

test "a link is refused if its order couldn't have been finished with its hints" {
  for plan in [
    Plan { ..zoe_plan, design: Design { ..tea_design, percent_to_keep: 90 } },
    Plan { ..zoe_plan, hints: [Slice(28, 90, 28, -90)] },
    Plan { ..heavy_plan, design: Design { ..heavy_plan.design, cuts: 2 } },
    Plan { ..zoe_plan, hints: none },
    Plan { ..zoe_plan, title: " " },
    Plan { ..zoe_plan, design: Design { ..tea_design, tubs: [] } },
    Plan { ..zoe_plan, design: Design { ..tea_design, outline: "retired" } },
  ] {
    expect read_link(write_link(plan), "own") fails LinkError.unfinishable
  }
}

test "a figure that's out of range is refused" {
  (good, bad) = each(
    (`"cuts":3`, `"cuts":5`),
    (`"radius":10`, `"radius":9`),
    (`"percent_to_keep":60`, `"percent_to_keep":49`),
    (`"stem":0`, `"stem":0.5`),
    (`"x":75`, `"x":1e99`),
  )
  link = prefix + codec.base64_url(json.encode(heavy_plan).replace(good, bad))
  expect read_link(link, "own") fails LinkError.unreadable
}

test "with any digit changed, a link is refused or still earns three stars by its hints" {
  set_time_limit(120s)
  var rng = random.new(1), accepted = 0
  text = json.encode(heavy_plan)
  for at, byte in text.bytes {
    if not byte.is_digit() { continue }
    damaged = concat([text.bytes[..at], "{rng.below(10)}", text.bytes[at + 1..]])
    order = read_link(prefix + codec.base64_url(damaged), "own").order catch _ { continue }
    expect worked(order, order.solution, order.tubs).stars() == 3
    accepted += 1
  }

  expect accepted > 0
}
