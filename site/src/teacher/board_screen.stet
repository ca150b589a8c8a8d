// One board, for its teacher.
import calls
import icons { Icon }
import router
import widgets/dialog
import widgets/menus
import widgets/tabs
import ../../../src/boards { Overview, Stage }
import ../../../src/classes
import ../../../src/reviews
import ../../../src/waiting_list
import ../layout { BackLink, Shell }
import ../tiles { DueDate }
import ./papers { ReviewPile }
import ./places { DraftGrid, PlacesGrid }
import ./standings { Standings }
import ./waiters { WaitingList }

type Section = places | review | students

view BoardScreen(id: Text, edit show: Section = :places) at "/boards/{id}" in Shell {
  live board = await Server.boards.overview(id)
  live standings = await Server.reviews.standings(id)
  live pile = await Server.reviews.waiting(id)
  live waiters = await Server.waiting_list.waiters(id)
  live accounts = await Server.reviews.accounts(id)

  <title>{@board.plan.title}</title>
  <main class="flow">
    <BackLink href="/" label="Classes and boards"/>
    <header>
      <hgroup>
        <h1>{@board.plan.title}</h1>
        <p class="facts">
          <StageBadge stage={@board.stage}/>
          <span>{@board.class_name}</span>
          <DueDate due={@board.plan.due}/>
        </p>
      </hgroup>
      <Actions board={@board}/>
    </header>
    if @board.stage == :draft {
      <DraftGrid board={@board}/>
    } else {
      <tabs.Tabs
        id="sections"
        aria-label="Sections"
        items={Section.all}
        selected={@show}
        on.select={@show = value}
      >
        view label(section) {
          match section {
            :places => "Board"
            :review => "To review ({@pile.size})"
            :students => "Students"
          }
        }
      </tabs.Tabs>
      <tabs.Panel id="sections" class="stack">
        match @show {
          :places => {
            <PlacesGrid board={@board} standings={@standings} waiters={@waiters}/>
            <WaitingList board_id={id} waiters={@waiters} accounts={@accounts}/>
          }
          :review => <ReviewPile board={@board} papers={@pile} accounts={@accounts}/>
          :students => <Standings board_id={id} students={@standings} accounts={@accounts}/>
        }
      </tabs.Panel>
    }
  </main>
}

pub view StageBadge(stage: Stage) {
  match stage {
    :draft => <span class="badge warning">"Draft"</span>
    :open => <span class="badge success">"Open"</span>
    :closed => <span class="badge">"Closed"</span>
  }
}

view Actions(board: Overview) {
  live taught = Server.classes.taught()
  live decision = calls.deciding_on(board.stage)

  fn close() {
    detail = "Students won't be able to claim a line or hand anything in. You can still review their work, or reopen it."
    if await dialog.confirm("Close this board?", detail, accept: "Close it") {
      await Server.boards.close(board.id)
    }
  }

  fn delete() {
    detail = if board.stage == :draft {
      ""
    } else {
      "All of your students' work on it is deleted too, for good."
    }

    if await dialog.confirm(
      "Delete this board?",
      detail,
      accept: "Delete it",
      is_destructive: true,
    ) {
      await Server.boards.delete(board.id, @decision.seen)
      router.push("/")
    }
  }

  fn copy_to(class_id: Text) {
    id = await Server.boards.copy_to(board.id, class_id)
    router.push("/boards/{id}")
  }

  <a class="button" href="/boards/{board.id}/edit"><Icon name={icons.pencil}/>"Edit"</a>
  match board.stage {
    :draft => <button class="primary" on.click={await Server.boards.open(board.id)}>
      "Publish"
    </button>
    :open => <button on.click={await close()}>"Close board"</button>
    :closed => <button on.click={await Server.boards.open(board.id)}>"Reopen"</button>
  }
  <menus.Menu class="ghost icon" aria-label="More">
    view label() { <Icon name={icons.ellipsis}/> }
    for class in @taught else [] {
      <menus.MenuItem on.click={await copy_to(class.id)}>"Copy to {class.name}"</menus.MenuItem>
    }
    if board.stage != :open {
      <menus.MenuItem on.click={await delete()}>"Delete board"</menus.MenuItem>
    }
  </menus.Menu>
}
