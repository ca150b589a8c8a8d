// The stop for a rewrite. If a student changes their work while its card is on the screen, the
// teacher may not have noticed, so their next decision on it is stopped once.
//
// - A rewrite begins with a take-back, which takes the card out of its list. `kept_cards` keeps it
//   there, unseen, so that it still knows what the teacher read when the response returns.
// - `rewrite_stop` compares the two, and marks the card as unnoticed.
// - The mark goes when a press is stopped, by the page or by the server, and at a reload. Time,
//   other decisions and other screens leave it.
//
// This is used in place of `calls.deciding_on`, which forgets a change after ten minutes.
import calls { CallError, Seen }
import ../../../src/reviews { Paper, Submission }
import ./cards { CardKey, key_of }

// A list's cards, along with those that have left it without a decision from this screen.
pub helper kept_cards(papers: [Paper]) {
  pub live listed = Map.of(papers, paper => (key_of(paper.submission), paper))
  var undecided = Map<CardKey, Paper>()

  pub live withdrawn =
    @undecided.values().filter(paper => not @listed.has(key_of(paper.submission)))

  task remember {
    restart on @listed

    for key, paper in @listed { @undecided[key] = paper }
  }

  // So in the pile, a rewrite that the teacher asked for gets a new card, and isn't stopped.
  pub fn forget_decided(card: CardKey) { _ = @undecided.swap_remove(card) }
}

// The marked cards, with their boards.
var unnoticed = Set<(Text, CardKey)>()

pub helper rewrite_stop(board_id: Text, submission: Submission) {
  live card = (board_id, key_of(submission))
  var last_handed_in: Submission? = none

  task compare {
    restart on submission

    if not submission.mark.is_handed_in() { return }

    // A new mark brings other buttons, as the teacher's own decision does, so that's no surprise.
    if @last_handed_in is some(last)
        and (submission.text != last.text
          or (submission.mark == last.mark and submission != last)) {
      @unnoticed.add(@card)
    }

    @last_handed_in = submission
  }

  // Sends a decision if the teacher agrees to it, and returns whether they did. It fails if the
  // press is stopped.
  pub fn around<E>(
    agrees: fn() -> Bool fails E,
    send: fn(Seen<Submission>) fails CallError,
  ) -> Bool {
    // There's no point in asking about a press that will be stopped.
    stop_if_unnoticed()

    // allow(unchecked-edit): A change that the page has been sent is stopped, above and below.
    seen = Seen.of(submission)
    if not await agrees() { return false }

    // A rewrite may have come while the question was open.
    stop_if_unnoticed()

    // The server stops one that the page hasn't heard of yet.
    await send(seen) catch error {
      if error.code == "changed_elsewhere" { await count_as_noticed() }
      fail error
    }

    true
  }

  fn stop_if_unnoticed() {
    if @unnoticed.has(@card) {
      @unnoticed.swap_remove(@card)
      fail calls.invalid(
        "That wasn't saved, because this has changed since you opened it. Please check it and try again."
      )
    }
  }

  // The change comes with the server's refusal, and mustn't stop a second press.
  fn count_as_noticed() {
    await next_draw()
    @unnoticed.swap_remove(@card)
    if submission.mark.is_handed_in() { @last_handed_in = submission }
  }
}
