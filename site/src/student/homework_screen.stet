// A student's board, beside the lines that they could take.
import icons { Icon }
import ../../../share/grid { Line, Square, squares }
import ../../../share/outlook { Outlook }
import ../../../src/homework { Homework }
import ../layout { BackLink, Shell }
import ../tiles { DueDate, MarkBadge, PlacesLeft, Stroke, TaskFace, shade }
import ./lines { BlockedWarning, LineList }
import ./released { ReleaseMessage }
import ./waiting { WaitStatus }

pub fn outlook_on(board: Homework) -> Outlook {
  Outlook { tasks: board.plan.tasks, taken: board.taken, progress: board.progress }
}

view HomeworkScreen(id: Text) at "/homework/{id}" in Shell {
  live board = await Server.homework.get(id)
  live mine = outlook_on(@board)
  live may_choose = not @board.is_closed and not @board.progress.is_complete()

  // The line whose row the pointer or the focus is on.
  var previewed: Line? = none

  <title>{@board.plan.title}</title>
  <main class="flow">
    <BackLink href="/" label="All homework"/>
    <header>
      <hgroup>
        <h1>{@board.plan.title}</h1>
        <p class="facts"><span>{@board.class_name}</span><DueDate due={@board.plan.due}/></p>
      </hgroup>
    </header>
    if not @board.plan.introduction.is_blank() { <p class="written">{@board.plan.introduction}</p> }
    <div class="homework">
      <div class="stack">
        <WaitStatus board={@board}/>
        if @board.released is some(line) { <ReleaseMessage board_id={id} line={line}/> }
        <BoardBanner board={@board}/>
        <div class="board" class.is-approved={@board.progress.is_complete()}>
          if @board.progress.line is some(line) { <Stroke line={line}/> }
          for square in squares {
            <Tile
              board_id={id}
              mine={@mine}
              square={square}
              is_previewed={@may_choose and @previewed?.has(square) == true}
            />
          }
        </div>
      </div>
      if @may_choose {
        <LineList
          board_id={id}
          mine={@mine}
          wanted={@board.wait?.line}
          previewed={edit @previewed}
        />
      }
    </div>
  </main>
}

view BoardBanner(board: Homework) {
  if board.progress.finished_line() is some(line) {
    <div class="celebration" role="status">
      <Icon name={icons.party_popper}/>
      <p>
        <strong>"Three in a row!"</strong>
        "Your {line.noun()} is approved, so this board is complete."
      </p>
    </div>
  } else if board.is_closed {
    <p class="alert"><Icon name={icons.lock}/>"Your teacher has closed this board."</p>
  } else {
    <BlockedWarning mine={outlook_on(board)}/>
  }
}

view Tile(board_id: Text, mine: Outlook, square: Square, is_previewed: Bool) {
  <a
    href="/homework/{board_id}/{square}"
    class="tile {shade(mine.progress, square)}"
    class.is-full={mine.is_out_of_reach(square)}
    class.is-previewed={is_previewed}
  >
    <TaskFace shown={mine.tasks[square]}/>
    <span class="tile-foot"><SquareBadge mine={mine} square={square}/></span>
  </a>
}

pub view SquareBadge(mine: Outlook, square: Square) {
  if mine.progress.holds(square) {
    <MarkBadge mark={mine.progress.marks[square]}/>
  } else {
    <PlacesLeft shown={mine.tasks[square]} taken={mine.taken[square]}/>
  }
}
