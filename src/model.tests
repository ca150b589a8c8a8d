// Compares the server with a plain model of the brief, over long runs of random steps. The model
// keeps its own list of who has each place, which the server doesn't.
import random
import server/scenarios
import ../share/grid { Line }
import ./classroom { Classroom, claiming, handing_in, progress_of, refusal }
import ./main { play }

// These are in the order of `Line.all`.
const lines = [
  [0, 1, 2],
  [3, 4, 5],
  [6, 7, 8],
  [0, 3, 6],
  [1, 4, 7],
  [2, 5, 8],
  [0, 4, 8],
  [2, 4, 6],
]

const limits = [2, 3, 99, 99, 2, 1, 99, 99, 2]

// Each set holds pairs of a student and a square.
type Model {
  places: Set<(Int, Int)> = Set(),
  waiting: Set<(Int, Int)> = Set(),
  approved: Set<(Int, Int)> = Set(),
}

fn Model.taken(self, square: Int) -> Int { [0, 1, 2, 3].count(who => @places.has((who, square))) }

fn Model.is_complete(self, who: Int) -> Bool {
  lines.any(line => line.all(square => @approved.has((who, square))))
}

fn Model.keep_only(edit self, who: Int, wanted: [Int]) {
  for square in 0..9 {
    if wanted.has(square) or @approved.has((who, square)) { continue }
    @places.swap_remove((who, square))
    @waiting.swap_remove((who, square))
  }
}

fn Model.choose(edit self, who: Int, line: [Int]) -> Bool {
  has_room = line.all(square => @places.has((who, square)) or @taken(square) < limits[square])
  if @is_complete(who) or not has_room { return false }
  @keep_only(who, line)
  for square in line { @places.add((who, square)) }
  true
}

fn Model.hand_in(edit self, who: Int, square: Int) -> Bool {
  pair = (who, square)
  if not @places.has(pair) or @waiting.has(pair) or @approved.has(pair) { return false }
  @waiting.add(pair)
  true
}

fn Model.approve(edit self, who: Int, square: Int) {
  @waiting.swap_remove((who, square))
  @approved.add((who, square))
  if @is_complete(who) { @keep_only(who, []) }
}

test "the server agrees with a plain model" with scenarios {
  set_time_limit(5m)
  seed = each(0..8)
  play(() => {
    (room, names) = (Classroom(), ["Ann", "Bo", "Cy", "Di"])
    (id, students) = (room.board(), names.map(name => room.student(name)))
    room.change(id, plan => {
      for square in 0..9 { plan.tasks[square].places = limits[square] }
    })

    var model = Model {}, dice = random.new(seed)
    for _ in 0..500 {
      (who, square, line) = (dice.below(4), dice.below(9), dice.below(8))
      student = students[who]
      if dice.below(6) == 0 {
        is_accepted = refusal(student, claiming(student, id, Line.all[line])) == "accepted"
        expect is_accepted == model.choose(who, lines[line])
      } else if model.waiting.has((who, square)) {
        room.review(id, names[who], square, :approved)
        model.approve(who, square)
      } else {
        is_accepted = refusal(student, handing_in(student, id, square)) == "accepted"
        expect is_accepted == model.hand_in(who, square)
      }

      expect room.overview(id).taken == grid.squares.map(it => model.taken(it))
      expect progress_of(student, id).is_complete() == model.is_complete(who)
    }

    expect [0, 1, 2, 3].any(who => model.is_complete(who))
  })
}
