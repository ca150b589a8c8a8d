// What a student is told about their wait for a blocked line.
import icons { Icon }
import ../../../src/homework { Homework }
import ../../../src/waiting_list { Notice, Position }
import ./message { Message }

// As in "Waiting for the top row · 2 students ahead of you".
pub fn wait_summary(wait: Position) -> Text {
  ahead = if wait.ahead == 0 { "nobody" } else { wait.ahead.with_noun("student", "students") }
  "Waiting for {wait.line.named()} · {ahead} ahead of you"
}

pub view WaitStatus(board: Homework) {
  if board.notice is some(notice) { <WaitNotice board_id={board.id} notice={notice}/> }
  if board.wait is some(wait) {
    <div class="alert wait" role="status">
      <Icon name={icons.list_ordered}/>
      <p>
        <strong>{wait_summary(wait)}</strong>
        "That counts those who need one of the same full tasks. "
        if board.is_closed {
          "Nobody is moved unless the board is reopened."
        } else {
          "You'll be moved automatically when it's your turn and the line has room."
        }
      </p>
      <button class="small" on.click={await Server.waiting_list.leave(board.id)}>
        "Leave the list"
      </button>
    </div>
  }
}

pub view WaitNotice(board_id: Text, notice: Notice, title: Text? = none) {
  <Message
    class="alert wait"
    class.success={notice.ending == :moved}
    class.warning={notice.ending != :moved}
    about={notice}
    title={title}
    dismiss_label={title.map(board_title => "Dismiss the notice about {board_title}")}
    on.dismiss={await Server.waiting_list.dismiss(board_id, value)}
  >
    {news(notice)}
  </Message>
}

// These are in the past tense, since the student may have switched again before they dismiss one.
fn news(notice: Notice) -> Text {
  line = notice.line.named()
  match notice.ending {
    :moved => "You got the line that you were waiting for, and were moved to {line}."
    :taken_off => "Your teacher took you off the waiting list for {line}."
    :approval_taken_back => "Your wait for {line} ended, since your teacher took back an approval and had a square that isn't on that line to review again."
  }
}
