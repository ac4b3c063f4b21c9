// An order that a player has made, whether it's finished or still a draft.
import json { Json }
import unicode
import ./carving { Carving }
import ./design { Design, Flaw, is_sound }
import ./forecast { Forecast }
import ./hull { Hull }
import ./job { Job, lands_as }
import ./orders { Order }
import ./saved_carving { SavedCarving }
import ./showing { Showing }
import ./slice { Slice }
import ./survey { Survey }
import ./tub { Tub }

pub const longest_title = 40

// What a link or a save says of an order, which may be anything.
pub data Plan is Json { title: Text, design: Design, hints: List<Slice>? = none }

// Finishing an order is what gives it hints.
pub fn Plan.is_draft(self) -> Bool {
  claim result == (@hints is none)

  @hints is none
}

// What keeps a draft from being finished.
pub type Lack = passes_uncut | no_pass(Tub) | crooked | wasteful
pub type Fault = bad_title | flaw(Flaw) | unfinishable

// A plan that keeps the rules, and the order that's played for it.
pub type Creation { pub readonly plan: Plan, pub readonly order: Order }
  claim 1 <= @plan.title.char_count() <= 40 and is_visible(@plan.title)
  claim is_sound(@plan.design) and identical(@order, @plan.order(@order.id))
  // A finished order earns three stars by its hints, and doesn't pass uncut.
  claim if not @plan.is_draft() { solved(@order).stars() == 3 and not passes_uncut(@order) }

spec fn is_uncut_job(job: Job, order: Order) -> Bool {
  identical(job.order, order) and job.carving.slices.is_empty()
}

fn Plan.order(self, id: Str) -> Order {
  Order {
    id,
    title: @title,
    note: "",
    block: @design.block(),
    tubs: @design.tubs,
    cuts: @design.cuts,
    percent_to_keep: @design.percent_to_keep,
    solution: @hints else [],
  }
}

pub fn is_title(text: Str) -> Bool { 1 <= text.char_count() <= longest_title and is_visible(text) }

fn is_visible(title: Str) -> Bool { not unicode.trim_where(title, is_blank).is_empty() }

fn is_blank(letter: Char) -> Bool {
  letter.is_space()
    or unicode.is_default_ignorable(letter)
    or letter is '\u{0}'..='\u{1f}' | '\u{7f}'..='\u{9f}'
}

// The job that comes of taking the hints, and then a drop in each ordered tub.
pub fn solved(order: Order) -> Job {
  SavedCarving { slices: order.solution, passes: order.tubs }.resume(order)
}

fn passes_uncut(order: Order) -> Bool {
  claim every job: Job {
    if is_uncut_job(job, order) and job.is_served() { result }
  }

  uncut = Carving(order.block, order.cuts)
  order.tubs.all(tub => would_pass(uncut, tub))
}

fn would_pass(carving: Carving, tub: Tub) -> Bool {
  claim every showing: Showing {
    if lands_as(carving, tub, showing) { result == showing.passes() }
  }

  Forecast(carving.block.cherry, Survey(Hull(carving, tub))).is_promising()
}

pub fn lacks(job: Job) -> List<Lack> {
  claim result.is_empty() == (job.stars() == 3 and not passes_uncut(job.order))

  var found = List<Lack>()
  if passes_uncut(job.order) { found.push(:passes_uncut) }
  found.append(job.order.tubs.filter(tub => not job.has_passed(tub)).map(tub => Lack.no_pass(tub)))
  if not job.is_plumb() { found.push(:crooked) }
  if not job.is_generous() { found.push(:wasteful) }
  found
}

pub fn Creation.new(id: Str, take plan: Plan) -> Creation {
  claim if succeeds { result.plan == plan and result.order.id == id }

  // Every Creation is made here. Nobody can serve a finished one without taking a slice.
  claim every job: Job {
    if succeeds and not plan.is_draft() and is_uncut_job(job, result.order) { not job.is_served() }
  }

  // No plan that keeps the rules is refused.
  claim succeeds
    == (1 <= plan.title.char_count() <= 40
      and is_visible(plan.title)
      and is_sound(plan.design)
      and (plan.is_draft()
        or (solved(plan.order(id)).stars() == 3 and not passes_uncut(plan.order(id)))))

  if not is_title(plan.title) { fail Fault.bad_title }
  if plan.design.flaw() is some(flaw) { fail Fault.flaw(flaw) }
  order = plan.order(id)
  if not plan.is_draft() and not lacks(solved(order)).is_empty() { fail Fault.unfinishable }
  Creation { plan, order }
}

pub fn Creation.is_draft(self) -> Bool { @plan.is_draft() }

pub fn Creation.finish(edit self, job: Job) {
  claim if fails { identical(self, old self) }
  claim if succeeds { old @is_draft() and job.stars() == 3 }
  claim if succeeds {
    @plan == Plan { ..old @plan, hints: job.carving.slices } and @order.id == old @order.id
  }

  if not @is_draft() or job.stars() < 3 { fail Fault.unfinishable }
  self = Creation(@order.id, Plan { ..copy @plan, hints: job.carving.slices })
}
