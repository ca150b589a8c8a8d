// Releasing one student's line, for their teacher.
import calls
import widgets/dialog
import ../../../share/grid { Line }
import ../../../share/releasing
import ../../../share/task { titles_of }
import ../../../src/boards { Overview }
import ../../../src/classes { Account }
import ../../../src/releases
import ../../../src/reviews { Portfolio }
import ../tiles { quoted }
import ./account_details { signs_in_as }

pub view ReleaseButton(board: Overview, student_id: Text, student: Portfolio, account: Account) {
  live obstacle = releasing.obstacle(student.progress, board.stage == :open)

  fn release(line: Line) {
    // allow(unchecked-edit): The question that follows names this same line.
    seen = calls.Seen.of(line)
    freed = titles_of(board.plan.tasks, releasing.freed(student.progress))
    if await dialog.confirm(
      "Release {student.name}'s line, {line.named()}?",
      "{signs_in_as(student.name, account)}Their place on {quoted(freed)} will be freed, and someone else may take it. They keep their approvals and their writing, and will see that you released their line.",
      accept: "Release it",
      is_destructive: true,
    ) {
      await Server.releases.release(board.id, student_id, seen)
    }
  }

  line = student.progress.line else return

  <div class="facts release">
    <button disabled={@obstacle is not none} on.click={await release(line)}>"Release line"</button>
    if @obstacle is some(obstacle) { <small class="muted">{obstacle.reason}</small> }
  </div>
}
