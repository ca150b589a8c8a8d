// The pieces that a board is drawn from, for students and teachers alike.
import icons { Icon }
import locale
import ../../share/grid { Line, squares }
import ../../share/progress { Mark, Progress }
import ../../share/task { Kind, Task }

// What every tile begins with.
pub view TaskFace(shown: Task) {
  <TaskKind shown={shown}/>
  <strong class="task-title">
    if shown.title.is_blank() { "Empty square" } else { {shown.title} }
  </strong>
  <span class="instructions">{shown.instructions}</span>
}

pub view TaskKind(shown: Task) {
  <span class="kind kind-{shown.kind.name}">
    <Icon name={icon_for(shown.kind)}/>
    <b>{shown.kind.label}</b>
    <span class="minutes">{time_text(shown.minutes)}</span>
  </span>
}

pub table icon_for(kind: Kind) -> icons.Drawing {
  :writing       => icons.pen_line
  :reading       => icons.book_open
  :solving       => icons.puzzle
  :making        => icons.scissors
  :investigating => icons.microscope
  :presenting    => icons.megaphone
}

// This draws nothing for a task that has no limit.
pub view PlacesLeft(shown: Task, taken: Int) {
  places = shown.places else return
  left = places - taken

  <span class="badge places" class.danger={left == 0} class.warning={left == 1}>
    match left {
      0 => "Full"
      1 => "Last place"
      else => "{left} of {places} left"
    }
  </span>
}

pub view MarkBadge(mark: Mark) {
  match mark {
    :to_do => <span class="badge primary">"To do"</span>
    :waiting => <span class="badge warning"><Icon name={icons.hourglass}/>"Handed in"</span>
    :sent_back => <span class="badge danger"><Icon name={icons.undo_2}/>"Sent back"</span>
    :approved => <span class="badge success"><Icon name={icons.check}/>"Approved"</span>
  }
}

// A square's class, which colors it. One that was sent back and then left behind is plain again.
pub fn shade(progress: Progress, square: grid.Square) -> Literal {
  if not progress.holds(square) { return "is-free" }
  match progress.marks[square] {
    :to_do => "is-mine"
    :waiting => "is-waiting"
    :sent_back => "is-sent-back"
    :approved => "is-approved"
  }
}

// A thumbnail of a student's squares. The words beside it always say what matters in it.
pub view MiniBoard(progress: Progress, full: [grid.Square] = []) {
  <span class="mini" aria-hidden="true">
    for square in squares {
      <i class={if full.has(square) { "is-full" } else { shade(progress, square) }}></i>
    }
  </span>
}

// The stroke through three in a row, which shows between the tiles.
pub view Stroke(line: Line) {
  <svg class="stroke" viewBox="-0.5 -0.5 3 3" preserveAspectRatio="none" aria-hidden="true">
    <line x1={line.first % 3} y1={line.first / 3} x2={line.last % 3} y2={line.last / 3}/>
  </svg>
}

pub fn time_text(minutes: Int) -> Text {
  match (minutes / 60, minutes % 60) {
    (0, _) => "{minutes} min"
    (hours, 0) => "{hours} h"
    (hours, rest) => "{hours} h {rest} min"
  }
}

expect [59, 60, 125].map(time_text) == ["59 min", "1 h", "2 h 5 min"]

pub view DueDate(due: Moment?) {
  var now = Clock.now()

  task keep_time {
    loop {
      await sleep(30s)
      @now = Clock.now()
    }
  }

  <span class="due">
    if due is some(at) {
      when = "{locale.moment_date(at, :short_weekday)}, {locale.date_time(at, :month_and_day)}"
      if at < @now { "Was due {when}" } else { "Due {when}" }
    } else {
      "No due date"
    }
  </span>
}

pub fn quoted(titles: [Text]) -> Text { locale.list(titles.map(title => "“{title}”")) }

// As in "“Pond water lab” is full".
pub fn are_full(titles: [Text]) -> Text {
  "{quoted(titles)} {if titles.size == 1 { "is" } else { "are" }} full"
}

pub fn summary(progress: Progress) -> Text {
  if progress.finished_line() is some(finished) { return "{finished.title} · complete" }
  line = progress.line else return "No line yet"
  "{line.title} · {progress.count_on_line(:approved)} of 3 approved"
}
