// A finished order, as the part of a link that follows its "#". A browser sends that to no server.
import codec
import json
import ./creation { Creation, Plan }

const prefix = "order="

pub type LinkError = unreadable | unfinishable

pub fn is_link(fragment: Str) -> Bool { fragment.starts_with(prefix) }

pub fn write_link(plan: Plan) -> Text {
  // A friend gets exactly the title, design and hints that were sent.
  claim read_plan(result) == plan

  text = json.encode(plan)
  proof codec.base64_round_trip(text.bytes, codec.base64_url_safe)
  prefix + codec.base64_url(text)
}

fn read_plan(fragment: Str) -> Plan? {
  bytes = try codec.from_base64(try fragment.strip_prefix(prefix))
  json.decode_saved<Plan>(bytes) catch _ { return none }
}

// The order gets this id, if it's to be added to the book.
pub fn read_link(fragment: Str, id: Str) -> Creation {
  claim if succeeds { read_plan(fragment) == result.plan and not result.is_draft() }

  plan = read_plan(fragment) else fail LinkError.unreadable
  if plan.is_draft() { fail LinkError.unfinishable }
  Creation(id, plan) catch _ { fail LinkError.unfinishable }
}
