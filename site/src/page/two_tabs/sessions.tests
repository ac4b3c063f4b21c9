// Drawn sessions in two tabs, compared with a plain model of what's kept.
import random
import test_tabs
import ../steps {
  chosen_tub, drop_at_once, open_game, open_order, order_title, score, standing, swipe,
}

with test_tabs

// Once all of its strokes are taken, and not before, a carving passes in each of its tubs.
data Recipe {
  title: Text,
  tubs: List<Text>,
  strokes: List<(F64, F64, F64, F64)>,
  percents: List<Int>,
  stars: Int,
}

const recipes: List<Recipe> = [
  Recipe {
    title: "Afternoon tea",
    tubs: ["Fierce"],
    strokes: [(17.0, 90.0, 127.0, -50.0)],
    percents: [100, 89],
    stars: 3,
  },
  Recipe {
    title: "The twins' party",
    tubs: ["Salty", "Fierce"],
    strokes: [(-110.0, 81.0, 90.0, 102.0), (-123.0, 56.0, -45.0, -128.0)],
    percents: [100, 96, 91],
    stars: 2,
  },
]

type Move = slice | miss | drop | shift_and_back | undo | fresh_block | other_order | reload

// Slices and drops come more often than the rest, so that carvings get finished.
const moves: List<Move> = [
  :slice, :slice, :slice, :drop, :drop, :miss, :undo, :undo, :fresh_block, :other_order, :reload,
  :shift_and_back,
]

data Work { slices: Int = 0, passes: List<Text> = [] }
data Seat { order: Int = 0, tub: Text = "Fierce", work: Work = Work {}, offer: Work? = none }
data Save { order: Int = 0, works: List<Work> = [Work {}, Work {}], stars: List<Int> = [0, 0] }

fn Save.open(self) -> Seat {
  (tubs, work) = (recipes[@order].tubs, @works[@order])
  Seat { order: @order, tub: tubs.first_where(tub => not work.passes.has(tub)) else tubs[0], work }
}

// Makes the move both on the page and in the model.
fn play(move: Move, tab: test_tabs.BrowserTab, edit seat: Seat, edit save: Save) {
  (recipe, before) = (recipes[seat.order], copy seat.work)
  match move {
    :slice => if recipe.strokes.get(before.slices) is some((x1, y1, x2, y2)) {
      swipe(tab, x1, y1, x2, y2)
      (seat.work, seat.offer) = (Work { slices: before.slices + 1 }, none)
    }
    :miss => swipe(tab, 140.0, 90.0, 140.0, -90.0)
    :drop => {
      drop_at_once(tab)
      tab.press("d")
      if before.slices == recipe.strokes.size and not before.passes.has(seat.tub) {
        seat.work.passes.push(seat.tub)
        save.order = seat.order

        // A pass isn't saved over another tab's different carving.
        if save.works[seat.order].slices == before.slices { save.works[seat.order] = seat.work }
      }

      if seat.work.passes.size == recipe.tubs.size { save.stars[seat.order] = recipe.stars }
      return
    }
    // The shape is as it was, but it has been changed and saved, and its passes are gone.
    :shift_and_back => if before.slices > 0 {
      for key in ["p", "o", "i"] { tab.press(key) }

      seat.work = Work { slices: before.slices }
      (save.order, save.works[seat.order]) = (seat.order, seat.work)
    }
    :undo => {
      tab.press("ctrl+z")
      seat.work = seat.offer.take() else Work { slices: max(before.slices - 1, 0) }
    }
    :fresh_block => if before.slices > 0 {
      tab.click("Fresh block")
      (seat.work, seat.offer) = (Work {}, some(before))
    }
    :other_order => {
      save.order = 1 - seat.order
      open_order(tab, recipes[save.order].title)
      seat = save.open()
      return
    }
    :reload => {
      tab.reload()
      seat = save.open()
      return
    }
  }

  if seat.work != before {
    (save.order, save.works[seat.order]) = (seat.order, seat.work)
  }
}

test "whatever two tabs do, each carving comes back as it was last changed" {
  set_time_limit(5m)
  var rng = random.new(each(1, 2))
  tabs = [open_game(), open_game()]
  var seats = [Seat {}, Seat {}], save = Save {}
  for step in 0..60 {
    turn = step / 6 % 2
    play(moves[rng.below(moves.size)], tabs[turn], edit seats[turn], edit save)
    (tab, seat, recipe) = (tabs[turn], seats[turn], recipes[seats[turn].order])
    left = (3 - seat.work.slices).with_noun("cut", "cuts")
    marks = recipe.tubs.map(tub => if seat.work.passes.has(tub) { "passed" } else { "ordered" })
    expect order_title(tab) == recipe.title and chosen_tub(tab) == seat.tub
    expect standing(tab)
      == "{left} left, {recipe.percents[seat.work.slices]}% left, {marks.join(", ")}"
    expect tab.is_enabled("Undo") == (seat.work.slices > 0 or seat.offer is not none)
    expect score(tab) == "{save.stars.sum()} / 30"
  }
}
