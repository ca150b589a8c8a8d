// The eight lines: which are open, how much work each would take, and claiming one.
import calls
import icons { Icon }
import locale
import widgets/dialog
import widgets/toasts
import ../../../share/grid { Line, Square, squares }
import ../../../share/outlook { Outlook }
import ../../../src/homework
import ../../../src/responses
import ../../../src/waiting_list
import ../tiles { MiniBoard, are_full, quoted, time_text }

// The rows keep their order, so that a classmate's claim never moves a button under the pointer.
pub view LineList(board_id: Text, mine: Outlook, wanted: Line?, edit previewed: Line?) {
  <aside class="lines" aria-label="Lines">
    <hgroup>
      <h2>
        if mine.progress.line is none { "Pick your line" } else { "Lines" }
      </h2>
      <p>"{mine.open_lines().size} of 8 open"</p>
    </hgroup>
    if mine.progress.line is none {
      <p class="muted">
        "Claiming a line saves your place on its three tasks. You can switch later."
      </p>
    }
    <ul on.pointerleave={@previewed = none} on.focusout={@previewed = none}>
      for line in Line.all {
        <LineRow
          board_id={board_id}
          mine={mine}
          wanted={wanted}
          line={line}
          on.pointerenter={@previewed = line}
          on.focusin={@previewed = line}
        />
      }
    </ul>
  </aside>
}

pub view LineRow(board_id: Text, mine: Outlook, wanted: Line?, line: Line, ...li) {
  live is_mine = mine.progress.line == line
  live is_first = mine.progress.line is none

  fn choose() {
    // allow(unchecked-edit): The question that follows is worded from this same progress.
    seen = calls.Seen.of(mine.progress)
    if @is_first or await agrees_to_switch(board_id, mine, line) {
      await Server.homework.claim_line(board_id, line, seen)
    }
  }

  fn wait() {
    // allow(unchecked-edit): The question that follows is worded from this same progress.
    seen = calls.Seen.of(mine.progress)

    // With work in the pile that's off this line there's nothing to ask. The server says why not.
    if not mine.progress.withdrawn_by(line).is_empty()
        or await dialog.confirm(
          "Wait for {line.named()}?",
          cost_of_waiting(mine, wanted, line),
          accept: "Wait for it",
        ) {
      await Server.waiting_list.join(board_id, line, seen)
    }
  }

  <li
    class="line"
    class.is-blocked={not mine.is_open(line)}
    aria-current={if @is_mine { "true" }}
    tabindex="-1"
    ...
  >
    <MiniBoard progress={mine.progress.switched_to(line)} full={mine.blockers(line)}/>
    <div>
      <strong>{line.title}</strong>
      if mine.is_quickest(line) { <span class="quickest">"Least work"</span> }
      if not mine.is_open(line) { <span class="badge danger">"Blocked"</span> }
      <small>{prospect(mine, line)}</small>
    </div>
    if @is_mine {
      <span class="badge primary">"Yours"</span>
    } else if wanted == line {
      <span class="badge warning">"Waiting"</span>
    } else if not mine.is_open(line) {
      <button class="small" aria-label="Wait for {line.named()}" on.click={await wait()}>
        "Wait"
      </button>
    } else {
      <button
        class="small"
        aria-label="{if @is_first { "Claim" } else { "Switch to" }} {line.named()}"
        on.click={await choose()}
      >
        if @is_first { "Claim" } else { "Switch" }
      </button>
    }
  </li>
}

pub fn prospect(mine: Outlook, line: Line) -> Text {
  if not mine.is_open(line) { return are_full(mine.titles(mine.blockers(line))) }
  left = mine.squares_left(line).size
  if left == 0 { return "All handed in" }
  "{left.with_noun("task", "tasks")} to do · {time_text(mine.minutes_left(line))}"
}

// If the due date passes while the question is open, it's asked again with the warning.
fn agrees_to_switch(board_id: Text, mine: Outlook, line: Line) -> Bool {
  var warned_of = await at_risk_in_switch(board_id, mine, line)
  loop {
    detail = cost_of_switch(mine, line, warned_of)
    if not await dialog.confirm("Switch to {line.named()}?", detail, accept: "Switch") {
      return false
    }

    at_risk = await at_risk_in_switch(board_id, mine, line)
    if at_risk.all(square => warned_of.has(square)) { return true }
    warned_of = at_risk
  }
}

// The on-time squares that it gives up, and that would be late if they were handed in again.
fn at_risk_in_switch(board_id: Text, mine: Outlook, line: Line) -> List<Square> {
  withdrawn = mine.progress.withdrawn_by(line)
  if withdrawn.is_empty() { return [] }
  at_risk = await Server.responses.would_turn_late(board_id)
  withdrawn.filter(square => at_risk.has(square))
}

fn cost_of_switch(mine: Outlook, line: Line, at_risk: [Square]) -> Text {
  (before, after) = (mine.progress, mine.progress.switched_to(line))
  kept = squares.filter(square => before.is_approved(square))
  freed = squares.filter(square => before.holds(square) and not after.holds(square))
  scarce = freed.filter(square => mine.tasks[square].places is not none)
  withdrawn = freed.filter(square => before.marks[square] == :waiting)

  var text = ""
  if not kept.is_empty() {
    text.add("You keep your approval for {quoted(mine.titles(kept))}. ")
  }

  if not scarce.is_empty() {
    text.add(
      "You give up your place on {quoted(mine.titles(scarce))}, and someone else may take it. "
    )
  }

  if not withdrawn.is_empty() {
    text.add("{quoted(mine.titles(withdrawn))} will no longer be handed in. ")
  }

  if not at_risk.is_empty() {
    text.add(
      "The due date has passed, so {quoted(mine.titles(at_risk))} will be late if handed in again. "
    )
  }

  text + "Any writing that you've saved is kept, in case you switch back."
}

fn cost_of_waiting(mine: Outlook, wanted: Line?, line: Line) -> Text {
  moved = mine.progress.switched_to(line)
  freed = squares.filter(square => mine.progress.holds(square) and not moved.holds(square))

  var text = "When it's your turn and the line has room, you'll be moved to it automatically. "
  if freed.is_empty() {
    text.add("You have no place to give up. ")
  } else {
    text.add("You'll then give up your place on {quoted(mine.titles(freed))}. ")
  }

  if wanted is some(other) {
    text.add("You'll stop waiting for {other.named()}, and go to the back of the list. ")
  }

  text + "You keep your approvals and your writing, and can claim or switch while you wait."
}

pub view BlockedWarning(mine: Outlook) {
  live blocked = mine.blocked_lines()
  var known = mine.blocked_lines()

  // The warning below may be scrolled out of sight, so a line that goes while they watch gets a
  // toast.
  task announce {
    restart on @blocked

    lost = @blocked.filter(line => not @known.has(line))
    @known = @blocked
    if not lost.is_empty() {
      toasts.show(
        "Just blocked: {locale.list(lost.map(line => line.named()))}.",
        kind: :warning,
        duration: 10s,
      )
    }
  }

  if @blocked.is_empty() { return }

  is_stranded = mine.is_stranded()

  <p class="alert" class.warning={not is_stranded} class.danger={is_stranded}>
    <Icon name={icons.triangle_alert}/>
    <span>
      {are_full(mine.titles(mine.full_squares()))}
      if is_stranded {
        ", so every line is blocked. Ask your teacher for another place."
      } else {
        ", so {@blocked.size.with_noun("line is", "lines are")} blocked."
        if mine.progress.line is not none { " Your own line is safe." }
      }
    </span>
  </p>
}
