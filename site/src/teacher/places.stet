// The teacher's view of the nine squares.
import icons { Icon }
import locale
import extra/sortable { Sortable }
import ../../../share/capacity
import ../../../share/grid { squares }
import ../../../share/outlook { Outlook }
import ../../../share/task { Plan }
import ../../../src/boards { Overview }
import ../../../src/reviews { Standing }
import ../../../src/waiting_list { Waiter }
import ../tiles { PlacesLeft, TaskFace, are_full }

pub view DraftGrid(board: Overview) {
  // A task stays where it was dropped while the move is being saved.
  live plan = with_moves(
    board.plan,
    Server.boards.move_task.pending.map(call => (call.args.task_id, call.args.before)),
  )

  <p class="muted">
    "Students can't see this yet. Drag the tasks to arrange them: the center is on four lines, a corner on three and an edge on two, so a scarce task blocks least on an edge."
  </p>
  <CapacityWarning limits={@plan.tasks.map(it => it.places)} class_size={board.class_size}/>
  <Sortable
    class="board"
    items={@plan.tasks}
    id={it => it.id}
    name={it => it.title}
    label="Tasks"
    flow={:across}
    on.move={Server.boards.move_task(board.id, value.id, value.before)}
  >
    view row(shown) {
      <div class="tile" class.is-empty={shown.title.is_blank()}>
        <TaskFace shown={shown}/>
        <span class="tile-foot">
          if shown.places is some(places) {
            <span class="badge">{places.with_noun("place", "places")}</span>
          }
        </span>
      </div>
    }
  </Sortable>
}

fn with_moves(take plan: Plan, moves: [(Int, Int?)]) -> Plan {
  for (task_id, before) in moves { plan.move_task(task_id, before) }
  plan
}

pub view PlacesGrid(board: Overview, standings: [Standing], waiters: [Waiter]) {
  live newcomer = Outlook { tasks: board.plan.tasks, taken: board.taken }

  if board.stage == :open { <Blockages newcomer={@newcomer} standings={standings}/> }
  <div class="board">
    for square in squares {
      (shown, taken) = (board.plan.tasks[square], board.taken[square])
      <div class="tile" class.is-full={@newcomer.is_out_of_reach(square)}>
        <TaskFace shown={shown}/>
        if shown.places is not none {
          <span class="holders">{holders(standings, square, taken).join(", ")}</span>
        }
        <span class="tile-foot">
          <span class="count muted">{taken.with_noun("student", "students")}</span>
          <PlacesLeft shown={shown} taken={taken}/>
          if @newcomer.is_out_of_reach(square) {
            demand = waiters.count(waiter => waiter.needs.has(square))
            <span class="badge demand" class.warning={demand > 0}>"{demand} waiting"</span>
          }
        </span>
      </div>
    }
  </div>
}

// An approved square keeps its place even if its student leaves the class.
fn holders(standings: [Standing], square: grid.Square, taken: Int) -> List<Text> {
  var names = standings.filter(it => it.progress.holds(square)).map(it => it.name)
  if taken > names.size { names.push("{taken - names.size} who left") }
  names
}

view Blockages(newcomer: Outlook, standings: [Standing]) {
  live blocked = newcomer.blocked_lines().size
  live stranded =
    standings.filter(it => Outlook { ..newcomer, progress: it.progress }.is_stranded())

  if @blocked > 0 {
    <p
      class="alert"
      class.warning={@stranded.is_empty()}
      class.danger={not @stranded.is_empty()}
      role="status"
    >
      <Icon name={icons.triangle_alert}/>
      <span>
        "{are_full(newcomer.titles(newcomer.full_squares()))}, which blocks {@blocked} of the 8 lines for anyone without a place there."
        if not @stranded.is_empty() {
          <strong>
            " No line is left for {locale.list(@stranded.map(it => it.name))}. Edit the board to add places."
          </strong>
        }
      </span>
    </p>
  }
}

pub view CapacityWarning(limits: capacity.Limits, class_size: Int) {
  most = capacity.most_students(limits) else return

  <p
    class="alert"
    class.warning={most >= class_size}
    class.danger={most < class_size}
    role="status"
  >
    <Icon name={icons.triangle_alert}/>
    <span>
      "Every line has a limited task, so at most {most.with_noun("student", "students")} can get one, and perhaps fewer. This class has {class_size}."
    </span>
  </p>
}
