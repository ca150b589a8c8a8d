// Releasing one student's line, for their teacher.
import calls
import widgets/dialog
import ../../../share/grid { Line }
import ../../../share/releasing
import ../../../src/boards { Overview }
import ../../../src/releases
import ../../../src/reviews { Portfolio }
import ../tiles { quoted }

pub view ReleaseButton(board: Overview, student_id: Text, student: Portfolio, email: Text) {
  live obstacle = releasing.obstacle(student.progress, board.stage == :open)

  fn release(line: Line) {
    // allow(unchecked-edit): The question that follows names this same line.
    seen = calls.Seen.of(line)
    freed = releasing.freed(student.progress).map(square => Text(board.plan.tasks[square].title))
    if await dialog.confirm(
      "Release {student.name}'s line, the {line.title.lower_ascii()}?",
      "{student.name} signs in as {email}. Their place on {quoted(freed)} will be freed, and someone else may take it. They keep their approvals and their writing, and will see that you released their line.",
      accept: "Release it",
      is_destructive: true,
    ) {
      await Server.releases.release(board.id, student_id, seen)
    }
  }

  line = student.progress.line else return

  <div class="facts release">
    <button disabled={@obstacle is not none} on.click={await release(line)}>"Release line"</button>
    if @obstacle is some(obstacle) { <small class="muted">{obstacle.reason}</small> }
  </div>
}
