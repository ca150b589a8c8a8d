// Reading a response, and deciding on it.
import avatar { Avatar }
import calls
import icons { Icon }
import widgets/dialog
import ../../../share/blank { looks_blank }
import ../../../share/task { Tasks }
import ../../../src/boards { Overview }
import ../../../src/classes { Account, Accounts }
import ../../../src/reviews { Paper }
import ../../../src/work { Comment, Verdict }
import ../feedback { Feedback, HandedIn }
import ../tiles { MarkBadge, quoted }
import ./account_details { Email }
import ./noticing { CardKey, card_changes, card_order }

pub view ReviewPile(board: Overview, papers: [Paper], accounts: Accounts) {
  <div class="papers" tabindex="-1">
    if papers.is_empty() {
      <p class="empty"><Icon name={icons.coffee}/>"Nothing is waiting for you."</p>
    }
    <PaperCards list="pile" board={board} papers={papers} accounts={accounts}/>
  </div>
}

// `list` tells these cards from the board's other lists of them.
pub view PaperCards(list: Text, board: Overview, papers: [Paper], accounts: Accounts) {
  live current = Map.of(papers, paper => (key_of(paper), paper))
  live order = card_order("{board.id} {list}", @current.keys())

  // A card stays, unseen, while its student has the response back. A new one couldn't tell that the
  // teacher had read something else.
  var undecided = Map<CardKey, Paper>()
  live withdrawn = @undecided.values().filter(paper => not @current.has(key_of(paper)))

  task remember {
    restart on @current

    for key, paper in @current { @undecided[key] = paper }
  }

  for paper in @current.values() + @withdrawn key key_of(paper) {
    <PaperCard
      board_id={board.id}
      tasks={board.plan.tasks}
      paper={paper}
      account={accounts.get(paper.submission.student_id)}
      is_withdrawn={not @current.has(key_of(paper))}
      order={@order}
      on.decided={_ = @undecided.swap_remove(key_of(paper))}
    />
  }
}

fn key_of(paper: Paper) -> CardKey { (paper.submission.student_id, paper.submission.square) }

view PaperCard(
  board_id: Text,
  tasks: Tasks,
  paper: Paper,
  account: Account?,
  is_withdrawn: Bool,
  order: card_order,
  on.decided,
) {
  live submission = paper.submission
  live shown = tasks[@submission.square]
  live changes = card_changes(board_id, @submission)
  live about = "{@shown.title} by {paper.student_name}"

  fn decide(verdict: Verdict, comment: Comment) {
    if order.has_just_moved(key_of(paper)) {
      fail calls.invalid(
        "This card has just moved, so nothing was decided. Check it, and press again."
      )
    }

    @changes.stop_once_if_changed()

    // allow(unchecked-edit): A change that the page has been sent is stopped, here and below.
    seen = calls.Seen.of(@submission)
    agrees = match verdict {
      :approved => await agrees_to_approve()
      // With no comment there's nothing to ask. The server says why not.
      :sent_back => looks_blank(comment) or await agrees_to_send_back()
      :reopened => @submission.is_on_line or await agrees_to_free_place()
    }

    if not agrees { return }
    @changes.stop_once_if_changed()
    await Server.reviews.decide(board_id, seen, verdict, comment) catch error {
      if error.code == "changed_elsewhere" { await @changes.count_as_noticed() }
      fail error
    }

    await on.decided()
  }

  // These two ask the server how things stand, since the screen may be behind.
  fn agrees_to_approve() -> Bool {
    standings = await Server.reviews.standings(board_id)

    // If the square has left the pile there's nothing to ask. The server says so.
    progress =
      standings.first_where(it => it.id == @submission.student_id)?.progress else return true
    if progress.marks[@submission.square] != :waiting { return true }
    (line, lost) = progress.move_on_approving(@submission.square) else return true
    (name, finished) = (paper.student_name, line.title.lower_ascii())
    leaving = if lost.is_empty() {
      ""
    } else {
      "{quoted(lost.map(square => Text(tasks[square].title)))} would leave your pile. "
    }

    await dialog.confirm(
      "Approve this and move {name} to the {finished}?",
      "This completes the {finished}, so {name} would leave the line that they claimed. {leaving}Taking the approval back won't restore their line.",
      accept: "Approve it",
      is_destructive: true,
    )
  }

  fn agrees_to_send_back() -> Bool {
    (await Server.boards.overview(board_id)).stage != :closed
      or await dialog.confirm(
        "Send this back on a closed board?",
        "{paper.student_name} can't hand it in again unless you reopen the board.",
        accept: "Send it back",
        is_destructive: true,
      )
  }

  fn agrees_to_free_place() -> Bool {
    await dialog.confirm(
      "Take back this approval?",
      "“{@shown.title}” isn't on {paper.student_name}'s line, so their place on it will be freed, and someone else may take it. They keep their writing.",
      accept: "Take it back",
      is_destructive: true,
    )
  }

  if is_withdrawn { return }

  <article class="card stack paper" aria-label={@about}>
    <div class="row">
      <Avatar name={paper.student_name}/>
      <div>
        <h3>{@shown.title}</h3>
        <p class="facts">
          <a href="/boards/{board_id}/students/{@submission.student_id}">{paper.student_name}</a>
          <Email account={account}/>
          if @submission.mark == :to_do {
            <small class="muted">"No longer handed in"</small>
          } else {
            <HandedIn at={paper.handed_in} is_late={paper.is_late}/>
          }
        </p>
      </div>
      if @submission.mark is :approved | :sent_back {
        <span class="end"><MarkBadge mark={@submission.mark}/></span>
      }
    </div>
    <small class="muted written">{@shown.instructions}</small>
    if @submission.mark.is_handed_in() { <p class="written response">{@submission.text}</p> }
    <Feedback reviews={paper.reviews} current={@submission.text}/>
    if @submission.mark == :waiting {
      <form class="decision" on.submit={await decide(:approved, form)}>
        <div>
          <textarea
            name="comment"
            rows="1"
            aria-label="Comment on {@about}"
            placeholder="Add a comment"
          ></textarea>
        </div>
        <button
          type="button"
          aria-label="Send back {@about}"
          on.click={await decide(:sent_back, form)}
        >
          <Icon name={icons.undo_2}/>"Send back"
        </button>
        <button class="primary" aria-label="Approve {@about}">
          <Icon name={icons.check}/>"Approve"
        </button>
      </form>
    } else if @submission.mark == :approved {
      <div>
        <button
          class="small"
          aria-label="Take back approval of {@about}"
          on.click={await decide(:reopened, "")}
        >
          "Take back approval"
        </button>
      </div>
    }
  </article>
}
