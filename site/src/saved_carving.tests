import ./orders { orders }
import ./samples { worked }
import ./slice { Shift }

const twins_slices = `{"from":{"x":90,"y":102},"to":{"x":-110,"y":81}},`
  + `{"from":{"x":-123,"y":56},"to":{"x":-45,"y":-128}}`

fn twins_save(more_slices: Str, passes: Str) -> Text {
  `{"slices":[` + twins_slices + more_slices + `],"passes":` + passes + "}"
}

fn reopened(job: Job) -> Job? {
  read_saved_carving(json.encode(SavedCarving(job)))?.resume(job.order)
}

test "a save is read as it was written" {
  text = twins_save("", `["salty"]`)
  job = read_saved_carving(text)?.resume(orders[6]) else panic("it can't be read")
  expect job.carving.cuts_left == 1 and job.carving.percent_kept() == 91
  expect job.next_tub() == :fierce and json.encode(SavedCarving(job)) == text
}

test "each order's solution comes back with its passes, in practice tubs too" {
  order = orders[each(0..10)]
  job = worked(order, order.solution, Tub.all.reversed())
  expect job.stars() == 3 and reopened(job) == job
}

type Move = cut(i8, i8, i8, i8) | follow_hint | shift(u8, Shift) | undo | judge(Tub)
type Moves = List<Move> where it.size <= 12

test "a job comes back the same after any moves" (number: u8, moves: Moves) {
  set_time_limit(120s)
  order = orders[number % 10]
  var job = Job(order)
  for move in moves {
    match move {
      :cut(x1, y1, x2, y2) => job.cut(Slice(x1, y1, x2, y2)) catch _ { continue }
      :follow_hint => job.cut(order.solution.get(job.carving.slices.size) else continue) catch _ {
        continue
      }
      :shift(picked, shift) => job.shift(picked % max(job.carving.slices.size, 1), shift) catch _ {
        continue
      }
      :undo => job.undo()
      :judge(tub) => job.judge(tub)
    }
  }

  expect reopened(job) == job
}

// Whisky tasting has three cuts, its cherry at (-30, 46) and a stone at (-62, -10).
test "a carving that the rules wouldn't have allowed gives way to a fresh block" {
  fair = Slice(90, -90, 90, 90)
  endings: List<List<Slice>> = [
    [Slice(-30, -90, -30, 90)],
    [Slice(-62, -90, -62, 90)],
    [Slice(5, 5, 5, 5)],
    [fair],
    [Slice(80, -90, 80, 90), Slice(70, -90, 70, 90), Slice(60, -90, 60, 90)],
  ]

  expect SavedCarving { slices: [fair] }.resume(orders[5]).carving.slices == [fair]
  for ending in endings {
    expect SavedCarving { slices: [fair] + ending }.resume(orders[5]) == Job(orders[5])
  }
}

test "that fresh block has no pass, even where it would earn one" {
  expect SavedCarving { passes: [:fierce] }.resume(orders[2]).has_passed(:fierce)
  expect SavedCarving { slices: [Slice(0, -90, 0, 90)], passes: [:fierce] }.resume(orders[2])
    == Job(orders[2])
}

test "a pass that the carving wouldn't earn costs only itself" {
  saved = SavedCarving { slices: orders[4].solution, passes: [:mild, :bitter] }
  expect SavedCarving(saved.resume(orders[4])) == SavedCarving { ..saved, passes: [:bitter] }
}

test "so does one that can't be read" (junk: json.Sample) {
  bad = junk.tree().json()
  saved = read_saved_carving(twins_save("", `[` + bad + `,"salty"]`)) else panic("it can't be read")
  expect saved.slices.size == 2 and saved.passes.has(:salty)
  expect read_saved_carving(twins_save("", bad))?.slices == saved.slices
}

expect read_saved_carving(twins_save("", `["mild","lava",7,"mild"]`))?.passes == some([Tub.mild])

test "a carving with a slice that can't be read isn't kept in part" {
  bad = each(
    "null",
    `{"from":{"x":1,"y":2}}`,
    `{"from":{"x":2001,"y":0},"to":{"x":0,"y":99}}`,
    `{"fr`,
  )
  expect read_saved_carving(twins_save("," + bad, "[]")) is none
}
