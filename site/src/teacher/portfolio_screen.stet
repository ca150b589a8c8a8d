// All that one student has handed in on a board.
import ../../../src/boards
import ../../../src/reviews
import ../layout { BackLink, Shell }
import ../tiles { MiniBoard, summary }
import ./papers { PaperCard }

view PortfolioScreen(id: Text, student_id: Text) at "/boards/{id}/students/{student_id}" in Shell {
  live board = await Server.boards.overview(id)
  live student = await Server.reviews.portfolio(id, student_id)

  <title>{@student.name}</title>
  <main class="flow">
    <BackLink href="/boards/{id}?show=students" label={@board.plan.title}/>
    <div class="row portrait">
      <MiniBoard progress={@student.progress}/>
      <hgroup><h1>{@student.name}</h1><p>{summary(@student.progress)}</p></hgroup>
    </div>
    <div class="papers">
      if @student.papers.is_empty() { <p class="empty">"Nothing has been handed in yet."</p> }
      for paper in @student.papers key paper.submission.square {
        square = paper.submission.square
        <PaperCard
          board_id={id}
          shown={@board.plan.tasks[square]}
          paper={paper}
          may_reopen={@student.progress.is_on_line(square)}
        />
      }
    </div>
  </main>
}
