// What a student is told when their teacher has released their line.
import ../../../share/grid { Line }
import ../../../src/releases
import ./message { Message }

pub view ReleaseMessage(board_id: Text, line: Line, title: Text? = none) {
  // A notice about a wait may be beside this, so the label tells the two Dismiss buttons apart.
  <Message
    class="alert warning released"
    about={line}
    title={title}
    dismiss_label="Dismiss the message about your line{title.map(it => " on {it}") else ""}"
    on.dismiss={await Server.releases.dismiss(board_id, value)}
  >
    "Your teacher released your line, {line.named()}. You keep your approvals and your writing."
  </Message>
}
