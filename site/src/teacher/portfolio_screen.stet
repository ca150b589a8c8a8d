// One student's line on a board, and all that they have handed in.
import ../../../src/boards
import ../../../src/reviews
import ../layout { BackLink, Shell }
import ../tiles { MiniBoard, summary }
import ./account_details { Email }
import ./papers { PaperCards }
import ./release_button { ReleaseButton }

view PortfolioScreen(id: Text, student_id: Text) at "/boards/{id}/students/{student_id}" in Shell {
  live board = await Server.boards.overview(id)
  live student = await Server.reviews.portfolio(id, student_id)
  live accounts = await Server.reviews.accounts(id)

  <title>{@student.name}</title>
  <main class="flow">
    <BackLink href="/boards/{id}?show=students" label={@board.plan.title}/>
    <div class="row portrait">
      <MiniBoard progress={@student.progress}/>
      <hgroup>
        <h1>{@student.name}</h1>
        <p><Email account={@accounts.get(student_id)}/></p>
        <p>{summary(@student.progress)}</p>
      </hgroup>
    </div>
    if @accounts.get(student_id) is some(account) {
      <ReleaseButton board={@board} student_id={student_id} student={@student} account={account}/>
    }
    <div class="papers">
      if @student.papers.is_empty() { <p class="empty">"Nothing has been handed in yet."</p> }
      <PaperCards
        list={:portfolio(id, student_id)}
        board={@board}
        papers={@student.papers}
        accounts={@accounts}
      />
    </div>
  </main>
}
