// Reading a response, and deciding on it.
import avatar { Avatar }
import calls
import icons { Icon }
import widgets/dialog
import ../../../share/grid { Square }
import ../../../share/task { Task }
import ../../../src/boards { Overview }
import ../../../src/classes { Account, Accounts }
import ../../../src/reviews { Paper }
import ../../../src/work { Comment, Verdict }
import ../feedback { Feedback, HandedIn }
import ../tiles { MarkBadge }
import ./account_details { Email }

pub view ReviewPile(board: Overview, papers: [Paper], accounts: Accounts) {
  <div class="papers" tabindex="-1">
    if papers.is_empty() {
      <p class="empty"><Icon name={icons.coffee}/>"Nothing is waiting for you."</p>
    }
    <PaperCards board={board} papers={papers} accounts={accounts}/>
  </div>
}

pub view PaperCards(board: Overview, papers: [Paper], accounts: Accounts) {
  live current = Map.of(papers, paper => (key_of(paper), paper))

  // A card stays, unseen, while its student has the response back. A new one couldn't tell that the
  // teacher had read something else.
  var undecided = Map<(Text, Square), Paper>()
  live withdrawn = @undecided.values().filter(paper => not @current.has(key_of(paper)))

  task remember {
    restart on @current

    for key, paper in @current { @undecided[key] = paper }
  }

  for paper in @current.values() + @withdrawn key key_of(paper) {
    <PaperCard
      board_id={board.id}
      shown={board.plan.tasks[paper.submission.square]}
      paper={paper}
      account={accounts.get(paper.submission.student_id)}
      is_withdrawn={not @current.has(key_of(paper))}
      on.decided={_ = @undecided.swap_remove(key_of(paper))}
    />
  }
}

fn key_of(paper: Paper) -> (Text, Square) { (paper.submission.student_id, paper.submission.square) }

view PaperCard(
  board_id: Text,
  shown: Task,
  paper: Paper,
  account: Account?,
  is_withdrawn: Bool,
  on.decided,
) {
  live submission = paper.submission
  live decision = calls.deciding_on(@submission)
  live about = "{shown.title} by {paper.student_name}"

  fn decide(verdict: Verdict, comment: Comment) {
    await Server.reviews.decide(board_id, @decision.seen, verdict, comment)
    await on.decided()
  }

  fn take_back_approval() {
    if @submission.is_on_line
        or await dialog.confirm(
          "Take back this approval?",
          "“{shown.title}” isn't on {paper.student_name}'s line, so their place on it will be freed, and someone else may take it. They keep their writing.",
          accept: "Take it back",
          is_destructive: true,
        ) {
      await decide(:reopened, "")
    }
  }

  if is_withdrawn { return }

  <article class="card stack paper" aria-label={@about}>
    <div class="row">
      <Avatar name={paper.student_name}/>
      <div>
        <h3>{shown.title}</h3>
        <p class="facts">
          <a href="/boards/{board_id}/students/{@submission.student_id}">{paper.student_name}</a>
          <Email account={account}/>
          if @submission.mark == :to_do {
            <small class="muted">"No longer handed in"</small>
          } else {
            <HandedIn at={paper.handed_in} is_late={paper.is_late}/>
          }
        </p>
      </div>
      if @submission.mark is :approved | :sent_back {
        <span class="end"><MarkBadge mark={@submission.mark}/></span>
      }
    </div>
    <small class="muted written">{shown.instructions}</small>
    if @submission.mark.is_handed_in() { <p class="written response">{@submission.text}</p> }
    <Feedback reviews={paper.reviews} current={@submission.text}/>
    if @submission.mark == :waiting {
      <form class="decision" on.submit={await decide(:approved, form)}>
        <div>
          <textarea
            name="comment"
            rows="1"
            aria-label="Comment on {@about}"
            placeholder="Add a comment"
          ></textarea>
        </div>
        <button
          type="button"
          aria-label="Send back {@about}"
          on.click={await decide(:sent_back, form)}
        >
          <Icon name={icons.undo_2}/>"Send back"
        </button>
        <button class="primary" aria-label="Approve {@about}">
          <Icon name={icons.check}/>"Approve"
        </button>
      </form>
    } else if @submission.mark == :approved {
      <div>
        <button
          class="small"
          aria-label="Take back approval of {@about}"
          on.click={await take_back_approval()}
        >
          "Take back approval"
        </button>
      </div>
    }
  </article>
}
