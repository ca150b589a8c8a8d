// One task, where a student writes their response and reads their teacher's feedback.
import drafts
import editing { Draft }
import icons { Icon }
import router
import widgets/dialog
import widgets/toasts
import ../../../share/grid { Line, Square }
import ../../../share/outlook { Outlook }
import ../../../src/homework
import ../../../src/responses
import ../../../src/work { Response }
import ../feedback { Feedback, HandedIn }
import ../layout { BackLink, Shell }
import ../tiles { TaskKind }
import ./homework_screen { SquareBadge, outlook_on }
import ./lines { LineRow }
import ./released { ReleaseMessage }
import ./waiting { WaitStatus }

view SquareScreen(id: Text, square: Square) at "/homework/{id}/{square}" in Shell {
  live board = await Server.homework.get(id)
  live saved = await Server.responses.get(id, square)
  live mine = outlook_on(@board)
  live shown = @board.plan.tasks[square]
  live mark = @board.progress.marks[square]
  live may_write =
    not @board.is_closed and @board.progress.is_on_line(square) and not @mark.is_handed_in()

  fn take_back() {
    at_risk = await Server.responses.would_turn_late(id)
    if not at_risk.has(square)
        or await dialog.confirm(
          "Take it back after the due date?",
          "You handed this in on time. It will be late if you hand it in again.",
          accept: "Take it back",
          is_destructive: true,
        ) {
      await Server.responses.take_back(id, square)
    }
  }

  <title>{@shown.title}</title>
  <main class="flow narrow">
    <BackLink href="/homework/{id}" label={@board.plan.title}/>
    <WaitStatus board={@board}/>
    if @board.released is some(line) { <ReleaseMessage board_id={id} line={line}/> }
    <div class="stack">
      <div class="facts"><TaskKind shown={@shown}/><SquareBadge mine={@mine} square={square}/></div>
      <h1>{@shown.title}</h1>
      <p class="written brief">{@shown.instructions}</p>
      if not @shown.needs.is_blank() {
        <p class="muted"><strong>"You'll need: "</strong>{@shown.needs}</p>
      }
    </div>
    if @may_write {
      <Feedback reviews={@saved.reviews} current={@saved.text}/>
      <ResponseForm board_id={id} square={square} saved={@saved.text} wanted={@board.wait?.line}/>
    } else {
      if not @saved.text.is_empty() {
        <div class="card stack">
          <div class="facts">
            <h2>"Your response"</h2>
            if @mark.is_handed_in() {
              <HandedIn at={@saved.handed_in} is_late={@saved.is_late}/>
            }
          </div>
          <p class="written response">{@saved.text}</p>
          if @mark == :waiting and not @board.is_closed {
            <div><button on.click={await take_back()}>"Take it back to edit"</button></div>
          }
        </div>
      }
      <Feedback reviews={@saved.reviews} current={@saved.text}/>
    }
    if @board.is_closed {
      <p class="alert"><Icon name={icons.lock}/>"Your teacher has closed this board."</p>
    } else if not @board.progress.holds(square) and not @board.progress.is_complete() {
      <LinesThrough board_id={id} mine={@mine} wanted={@board.wait?.line} square={square}/>
    }
  </main>
}

view ResponseForm(board_id: Text, square: Square, saved: Response, wanted: Line?) {
  var draft = Draft.of(saved)

  <form
    class="writing"
    edits={edit @draft}
    key={square}
    on.submit={
      giving_up = if wanted?.has(square) == false { wanted } else { none }
      if giving_up is some(line) and not await agrees_to_stop_waiting(line) { return }
      await Server.responses.hand_in(board_id, square, giving_up, form)
      toasts.show("That's handed in.", kind: :success)
      router.push("/homework/{board_id}")
    }
  >
    <div>
      <label>"Your response" <textarea class="writing-area" value={edit @draft}></textarea></label>
      <small class="muted">{@draft.text().words().list().size.with_noun("word", "words")}</small>
    </div>
    <drafts.Autosave name="response"/>
    <footer>
      <button
        type="button"
        on.click={
          await Server.responses.save(board_id, square, form)
          toasts.show("Saved. Only you can see it until you hand it in.")
        }
      >
        "Save for later"
      </button>
      <button class="primary"><Icon name={icons.send}/>"Hand in"</button>
    </footer>
  </form>
}

fn agrees_to_stop_waiting(line: Line) -> Bool {
  await dialog.confirm(
    "Hand this in and stop waiting?",
    "This task isn't on {line.named()}, so handing it in ends your wait for that line, and you lose your turn.",
    accept: "Hand it in",
    is_destructive: true,
  )
}

view LinesThrough(board_id: Text, mine: Outlook, wanted: Line?, square: Square) {
  <section class="lines">
    <h2>"To do this task, take a line through it"</h2>
    <ul>
      for line in Line.all if line.has(square) {
        <LineRow board_id={board_id} mine={mine} wanted={wanted} line={line}/>
      }
    </ul>
  </section>
}
