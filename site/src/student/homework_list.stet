// A student's boards from all of their classes, and joining another class.
import icons { Icon }
import widgets/toasts
import ../../../src/classes
import ../../../src/home { Learning }
import ../../../src/homework { Homework }
import ../tiles { DueDate, MiniBoard }
import ./homework_screen { outlook_on }
import ./lines { prospect }
import ./released { ReleaseMessage }
import ./waiting { WaitNotice, wait_summary }

pub view HomeworkList(learning: Learning) {
  live current = learning.boards.filter(is_current)
  live past = learning.boards.filter(board => not is_current(board)).reversed()

  <h1>"Your homework"</h1>
  for board in learning.boards key board.id {
    if board.notice is some(notice) {
      <WaitNotice board_id={board.id} notice={notice} title={board.plan.title}/>
    }
    if board.released is some(line) {
      <ReleaseMessage board_id={board.id} line={line} title={board.plan.title}/>
    }
  }
  if @current.is_empty() {
    <p class="empty"><Icon name={icons.sun}/>"You have nothing to do right now."</p>
  }
  <div class="board-cards">
    for board in @current key board.id { <HomeworkCard board={board}/> }
  </div>
  if not @past.is_empty() {
    <section>
      <h2>"Complete or closed"</h2>
      <div class="board-cards">
        for board in @past key board.id { <HomeworkCard board={board}/> }
      </div>
    </section>
  }
  <section>
    <h2>"Classes you're in"</h2>
    <ul class="list my-classes">
      for class in learning.classes {
        <li><div>{class.name}<small>{class.teacher}</small></div></li>
      }
    </ul>
    <JoinForm/>
  </section>
}

// What a student sees until they're in a class.
pub view FirstClass() {
  <div class="card stack first-class">
    <Icon name={icons.backpack}/>
    <h1>"Join your class"</h1>
    <p>"Ask your teacher for your class code, and type it below."</p>
    <JoinForm/>
    <small class="muted">"If you're a teacher, ask this site's admin to give you that role."</small>
  </div>
}

fn is_current(board: Homework) -> Bool { not board.is_closed and not board.progress.is_complete() }

view HomeworkCard(board: Homework) {
  live mine = outlook_on(board)
  live sent_back = board.progress.count_on_line(:sent_back)
  live blocked = @mine.blocked_lines().size

  <a class="card board-card" href="/homework/{board.id}">
    <MiniBoard
      progress={board.progress}
      full={if is_current(board) { @mine.full_squares() } else { [] }}
    />
    <div>
      <h3>{board.plan.title}</h3>
      <small class="muted">"{board.class_name} · "<DueDate due={board.plan.due}/></small>
      if is_current(board) {
        <p class="next-step">
          if board.progress.line is some(line) { {prospect(@mine, line)} } else { "Pick your line" }
        </p>
      }
      if board.wait is some(wait) { <p class="wait-summary">{wait_summary(wait)}</p> }
      <p class="badges">
        if board.progress.is_complete() {
          <span class="badge success">"Complete"</span>
        } else {
          if board.is_closed { <span class="badge">"Closed"</span> }
          if @sent_back > 0 { <span class="badge danger">"{@sent_back} sent back"</span> }
          if @blocked > 0 and not board.is_closed {
            <span class="badge warning">"{@blocked} lines blocked"</span>
          }
        }
      </p>
    </div>
  </a>
}

view JoinForm() {
  <form
    class="row join"
    key={1}
    on.submit={
      await Server.classes.join(form)
      form.reset()
      toasts.show("You're in the class.", kind: :success)
    }
  >
    <div>
      <input
        name="code"
        aria-label="Class code"
        placeholder="Class code"
        required
        autocomplete="off"
        autocapitalize="characters"
      />
    </div>
    <button>"Join the class"</button>
  </form>
}
