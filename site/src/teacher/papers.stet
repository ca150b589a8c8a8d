// Reading a response, and deciding on it.
import avatar { Avatar }
import icons { Icon }
import ../../../share/task { Tasks }
import ../../../src/boards { Overview }
import ../../../src/classes { Account, Accounts }
import ../../../src/reviews { Paper }
import ../../../src/work { Comment, Verdict }
import ../feedback { Feedback, HandedIn }
import ../tiles { MarkBadge }
import ./account_details { Email }
import ./cards { CardList, key_of }
import ./moved_cards { card_order }
import ./questions { decision_questions }
import ./rewrites { kept_cards, rewrite_stop }

pub view ReviewPile(board: Overview, papers: [Paper], accounts: Accounts) {
  <div class="papers" tabindex="-1">
    if papers.is_empty() {
      <p class="empty"><Icon name={icons.coffee}/>"Nothing is waiting for you."</p>
    }
    <PaperCards list={:pile(board.id)} board={board} papers={papers} accounts={accounts}/>
  </div>
}

pub view PaperCards(list: CardList, board: Overview, papers: [Paper], accounts: Accounts) {
  live kept = kept_cards(papers)
  live order = card_order(list, @kept.listed.keys())

  for paper in @kept.listed.values() + @kept.withdrawn key key_of(paper.submission) {
    card = key_of(paper.submission)
    <PaperCard
      board_id={board.id}
      tasks={board.plan.tasks}
      paper={paper}
      account={accounts.get(paper.submission.student_id)}
      is_withdrawn={not @kept.listed.has(card)}
      order={@order}
      on.decided={@kept.forget_decided(card)}
    />
  }
}

view PaperCard(
  board_id: Text,
  tasks: Tasks,
  paper: Paper,
  account: Account?,
  is_withdrawn: Bool,
  order: card_order,
  on.decided,
) {
  live submission = paper.submission
  live title = tasks[@submission.square].title
  live about = "{@title} by {paper.student_name}"
  live questions = decision_questions(board_id, tasks, paper)
  live stop = rewrite_stop(board_id, @submission)

  fn decide(verdict: Verdict, comment: Comment) {
    order.stop_if_just_moved(key_of(@submission))
    is_decided = await @stop.around(
      () => await @questions.agrees_to(verdict, comment),
      seen => await Server.reviews.decide(board_id, seen, verdict, comment),
    )

    if is_decided { await on.decided() }
  }

  if is_withdrawn { return }

  <article class="card stack paper" aria-label={@about}>
    <div class="row">
      <Avatar name={paper.student_name}/>
      <div>
        <h3>{@title}</h3>
        <p class="facts">
          <a href="/boards/{board_id}/students/{@submission.student_id}">{paper.student_name}</a>
          <Email account={account}/>
          if @submission.mark == :to_do {
            <small class="muted">"No longer handed in"</small>
          } else {
            <HandedIn at={paper.handed_in} is_late={paper.is_late}/>
          }
        </p>
      </div>
      if @submission.mark is :approved | :sent_back {
        <span class="end"><MarkBadge mark={@submission.mark}/></span>
      }
    </div>
    <small class="muted written">{tasks[@submission.square].instructions}</small>
    if @submission.mark.is_handed_in() { <p class="written response">{@submission.text}</p> }
    <Feedback reviews={paper.reviews} current={@submission.text}/>
    if @submission.mark == :waiting {
      <form class="decision" on.submit={await decide(:approved, form)}>
        <div>
          <textarea
            name="comment"
            rows="1"
            aria-label="Comment on {@about}"
            placeholder="Add a comment"
          ></textarea>
        </div>
        <button
          type="button"
          aria-label="Send back {@about}"
          on.click={await decide(:sent_back, form)}
        >
          <Icon name={icons.undo_2}/>"Send back"
        </button>
        <button class="primary" aria-label="Approve {@about}">
          <Icon name={icons.check}/>"Approve"
        </button>
      </form>
    } else if @submission.mark == :approved {
      <div>
        <button
          class="small"
          aria-label="Take back approval of {@about}"
          on.click={await decide(:reopened, "")}
        >
          "Take back approval"
        </button>
      </div>
    }
  </article>
}
