// What a student is told when their teacher has released their line.
import calls
import icons { Icon }
import ../../../share/grid { Line }
import ../../../src/releases

// A screen that has several boards gives each message its board's title.
pub view ReleaseMessage(board_id: Text, line: Line, title: Text? = none) {
  live decision = calls.deciding_on(line)

  <div class="alert warning released" role="status">
    <Icon name={icons.bell}/>
    <p>
      if title is some(board_title) { <strong>{board_title}</strong> }
      <span>
        "Your teacher released your line, {line.named()}. You keep your approvals and your writing."
      </span>
    </p>
    // A notice about a wait may be beside this, with a Dismiss of its own.
    <button
      class="small"
      aria-label="Dismiss the message about your line{title.map(it => " on {it}") else ""}"
      on.click={await Server.releases.dismiss(board_id, @decision.seen)}
    >
      "Dismiss"
    </button>
  </div>
}
