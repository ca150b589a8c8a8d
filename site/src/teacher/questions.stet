// The questions that a teacher is asked before a decision that would cost the student something.
import widgets/dialog
import ../../../share/blank { looks_blank }
import ../../../share/task { Tasks, titles_of }
import ../../../src/boards
import ../../../src/reviews { Paper }
import ../../../src/work { Comment, Verdict }
import ../tiles { quoted }

pub helper decision_questions(board_id: Text, tasks: Tasks, paper: Paper) {
  live submission = paper.submission

  // This is true if there's nothing to ask.
  pub fn agrees_to(verdict: Verdict, comment: Comment) -> Bool {
    match verdict {
      :approved => await agrees_to_approve()
      // With no comment there's nothing to ask. The server says why not.
      :sent_back => looks_blank(comment) or await agrees_to_send_back()
      :reopened => @submission.is_on_line or await agrees_to_free_place()
    }
  }

  // These two ask the server how things stand, since the screen may be behind.
  fn agrees_to_approve() -> Bool {
    standings = await Server.reviews.standings(board_id)

    // If the square has left the pile there's nothing to ask. The server says so.
    progress =
      standings.first_where(it => it.id == @submission.student_id)?.progress else return true
    if progress.marks[@submission.square] != :waiting { return true }
    (line, lost) = progress.move_on_approving(@submission.square) else return true
    (name, finished) = (paper.student_name, line.named())
    leaving = if lost.is_empty() {
      ""
    } else {
      "{quoted(titles_of(tasks, lost))} would leave your pile. "
    }

    await dialog.confirm(
      "Approve this and move {name} to {finished}?",
      "This completes {finished}, so {name} would leave the line that they claimed. {leaving}Taking the approval back won't restore their line.",
      accept: "Approve it",
      is_destructive: true,
    )
  }

  fn agrees_to_send_back() -> Bool {
    (await Server.boards.overview(board_id)).stage != :closed
      or await dialog.confirm(
        "Send this back on a closed board?",
        "{paper.student_name} can't hand it in again unless you reopen the board.",
        accept: "Send it back",
        is_destructive: true,
      )
  }

  fn agrees_to_free_place() -> Bool {
    await dialog.confirm(
      "Take back this approval?",
      "“{tasks[@submission.square].title}” isn't on {paper.student_name}'s line, so their place on it will be freed, and someone else may take it. They keep their writing.",
      accept: "Take it back",
      is_destructive: true,
    )
  }
}
