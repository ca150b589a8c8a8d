// A message that stays on a student's screens until they dismiss it.
import calls { Seen }
import icons { Icon }

// `about` is the saved value that it tells of. A screen that has several boards gives each message
// its board's title.
pub view Message<T: Owned + Copy + Equal>(
  about: T,
  title: Text?,
  dismiss_label: Text?,
  children: view(),
  on.dismiss: Seen<T>,
  ...div,
) {
  live decision = calls.deciding_on(about)

  <div role="status" ...>
    <Icon name={icons.bell}/>
    <p>
      if title is some(board_title) { <strong>{board_title}</strong> }
      <span>children()</span>
    </p>
    <button class="small" aria-label={dismiss_label} on.click={await on.dismiss(@decision.seen)}>
      "Dismiss"
    </button>
  </div>
}
