// A teacher's classes, each with its boards.
import icons { Icon }
import router
import widgets/dialog
import ../../../share/grid { squares }
import ../../../src/boards
import ../../../src/classes
import ../../../src/home { TaughtBoard, TaughtClass }
import ../layout { Field }
import ../tiles { DueDate }
import ./board_screen { StageBadge }

pub view ClassesList(taught: [TaughtClass]) {
  var is_starting = false

  <header>
    <h1>"Your classes"</h1>
    <button class.primary={taught.is_empty()} on.click={@is_starting = true}>
      <Icon name={icons.plus}/>"New class"
    </button>
  </header>
  if taught.is_empty() {
    <p class="empty">
      <Icon name={icons.school}/>
      "Start a class, and you'll get a code for your students to join with."
    </p>
  }
  for class in taught { <ClassSection shown={class}/> }
  if @is_starting { <NewClassDialog on.close={@is_starting = false}/> }
}

view ClassSection(shown: TaughtClass) {
  live past = shown.boards.filter(is_past)
  var is_adding = false

  <section class="stack">
    <div class="row class-heading">
      <hgroup>
        <h2>{shown.name}</h2>
        <p>"{shown.size.with_noun("student", "students")} · Code {shown.code}"</p>
      </hgroup>
      <a class="button" href="/classes/{shown.id}" aria-label="Manage {shown.name}">
        <Icon name={icons.users}/>"Manage"
      </a>
      <button aria-label="New board for {shown.name}" on.click={@is_adding = true}>
        <Icon name={icons.plus}/>"New board"
      </button>
    </div>
    if shown.boards.is_empty() { <p class="empty">"This class has no boards yet."</p> }
    <div class="board-cards">
      for board in shown.boards if not is_past(board) {
        <BoardCard board={board} class_size={shown.size}/>
      }
    </div>
    if not @past.is_empty() {
      <details>
        <summary>{@past.size.with_noun("closed board", "closed boards")}</summary>
        <div class="board-cards">
          for board in @past { <BoardCard board={board} class_size={shown.size}/> }
        </div>
      </details>
    }
    if @is_adding {
      <NewBoardDialog class_id={shown.id} on.close={@is_adding = false}/>
    }
  </section>
}

// A closed board stays in view until it has all been reviewed.
fn is_past(board: TaughtBoard) -> Bool { board.stage == :closed and board.waiting == 0 }

view BoardCard(board: TaughtBoard, class_size: Int) {
  <a class="card board-card" href="/boards/{board.id}">
    <span class="mini" aria-hidden="true">
      for square in squares {
        <i
          class="kind-{board.kinds[square].name}"
          class.is-full={board.full.has(square)}
          class.is-free={not board.full.has(square)}
        ></i>
      }
    </span>
    <div>
      <h3>{board.title}</h3>
      <small class="muted"><DueDate due={board.due}/></small>
      if board.stage != :draft {
        <progress value={board.complete} max={max(class_size, 1)} aria-hidden="true"></progress>
        <small class="next-step">"{board.complete} of {class_size} complete"</small>
      }
      <p class="badges">
        <StageBadge stage={board.stage}/>
        if board.waiting > 0 {
          <span class="badge primary">"{board.waiting} to review"</span>
        }
        if board.stage == :open and board.blocked_lines > 0 {
          <span class="badge warning">"{board.blocked_lines} lines blocked"</span>
        }
      </p>
    </div>
  </a>
}

view NewBoardDialog(class_id: Text, on.close) {
  <dialog.Dialog aria-label="Make a board" on.close={on.close()}>
    <form
      on.submit={
        id = await Server.boards.create(class_id, form)
        router.push("/boards/{id}/edit")
      }
    >
      <h2>"Make a board"</h2>
      <Field label="Title" name="title" required autofocus/>
      <label>
        "Start from"
        <select name="template" value="blank">
          <option value="blank">"Nine empty squares"</option>
          <option value="example">"An example, about ecosystems"</option>
        </select>
      </label>
      <footer>
        <button type="button" on.click={on.close()}>"Cancel"</button>
        <button class="primary">"Make the board"</button>
      </footer>
    </form>
  </dialog.Dialog>
}

view NewClassDialog(on.close) {
  <dialog.Dialog aria-label="Start a class" on.close={on.close()}>
    <form
      on.submit={
        id = await Server.classes.start(form)
        router.push("/classes/{id}")
      }
    >
      <h2>"Start a class"</h2>
      <Field label="Class name" name="name" placeholder="Science 7B" required autofocus/>
      <footer>
        <button type="button" on.click={on.close()}>"Cancel"</button>
        <button class="primary">"Start the class"</button>
      </footer>
    </form>
  </dialog.Dialog>
}
