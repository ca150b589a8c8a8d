// Reading a response, and deciding on it.
import avatar { Avatar }
import calls
import icons { Icon }
import ../../../share/task { Task }
import ../../../src/boards { Overview }
import ../../../src/reviews { Paper }
import ../../../src/work { Comment, Verdict }
import ../feedback { Feedback, HandedIn }
import ../tiles { MarkBadge }

pub view ReviewPile(board: Overview, papers: [Paper]) {
  <div class="papers" tabindex="-1">
    if papers.is_empty() {
      <p class="empty"><Icon name={icons.coffee}/>"Nothing is waiting for you."</p>
    }
    for paper in papers key (paper.submission.student_id, paper.submission.square) {
      <PaperCard
        board_id={board.id}
        shown={board.plan.tasks[paper.submission.square]}
        paper={paper}
      />
    }
  </div>
}

pub view PaperCard(board_id: Text, shown: Task, paper: Paper, may_reopen: Bool = false) {
  live submission = paper.submission
  live decision = calls.deciding_on(@submission)
  live about = "{shown.title} by {paper.student_name}"

  fn decide(verdict: Verdict, comment: Comment) {
    await Server.reviews.decide(board_id, @decision.seen, verdict, comment)
  }

  <article class="card stack paper" aria-label={@about}>
    <div class="row">
      <Avatar name={paper.student_name}/>
      <div>
        <h3>{shown.title}</h3>
        <p class="facts">
          <a href="/boards/{board_id}/students/{@submission.student_id}">{paper.student_name}</a>
          <HandedIn at={paper.handed_in} is_late={paper.is_late}/>
        </p>
      </div>
      if @submission.mark is :approved | :sent_back {
        <span class="end"><MarkBadge mark={@submission.mark}/></span>
      }
    </div>
    <small class="muted written">{shown.instructions}</small>
    if @submission.mark.is_handed_in() { <p class="written response">{@submission.text}</p> }
    <Feedback reviews={paper.reviews} current={@submission.text}/>
    if @submission.mark == :waiting {
      <form class="decision" on.submit={await decide(:approved, form)}>
        <div>
          <textarea
            name="comment"
            rows="1"
            aria-label="Comment on {@about}"
            placeholder="Add a comment"
          ></textarea>
        </div>
        <button
          type="button"
          aria-label="Send back {@about}"
          on.click={await decide(:sent_back, form)}
        >
          <Icon name={icons.undo_2}/>"Send back"
        </button>
        <button class="primary" aria-label="Approve {@about}">
          <Icon name={icons.check}/>"Approve"
        </button>
      </form>
    } else if @submission.mark == :approved and may_reopen {
      <div>
        <button
          class="small"
          aria-label="Take back approval of {@about}"
          on.click={await decide(:reopened, "")}
        >
          "Take back approval"
        </button>
      </div>
    }
  </article>
}
