// What a teacher may not have noticed about a card when they press on it.
import browser
import calls
import ../../../share/grid { Square }
import ../../../src/reviews { Submission }

// A card is for one student's work on one square.
pub type CardKey = (Text, Square)

const settling_time = 1s

// The cards that a list showed, from the top, until they changed.
data PastOrder { list: Text, cards: List<CardKey>, until: MonotonicTime }

// This outlasts a screen, since Back starts one over if its cards have changed.
var past_orders = List<PastOrder>()

// Follows the order of a list's cards. No other list may have the same name.
pub helper card_order(list: Text, cards: [CardKey]) {
  // If the page is near its end when a card leaves, the browser scrolls it to the new end. That
  // moves the cards above as well.
  var scrolled_to_end = MonotonicTime.distant_past()

  task follow_scrolling {
    document.on_scroll(_ => {
      page = document.scrolling_element else return
      if page.scroll_top + F64(page.client_height) + 1.0 >= F64(page.scroll_height) {
        @scrolled_to_end = Clock.monotonic()
      }
    })

    await sleep(forever)
  }

  task remember {
    restart on cards

    shown: List<CardKey> = cards
    on_exit(() => {
      now = Clock.monotonic()
      @past_orders.retain(past => now - past.until < settling_time)
      @past_orders.push(PastOrder { list, cards: shown, until: now })
    })

    await sleep(forever)
  }

  // A new card counts too if it has taken another's place, but not if it has only come last.
  pub fn has_just_moved(card: CardKey) -> Bool {
    (now, at) = (Clock.monotonic(), cards.find(card) else return false)
    @past_orders.any(past => {
      if past.list != list or now - past.until >= settling_time { return false }
      if @scrolled_to_end >= past.until and not cards.starts_with(past.cards) { return true }
      shared = min(at + 1, past.cards.size)
      past.cards[..shared] != cards[..shared]
    })
  }
}

// The cards, with their boards, that have changed on the screen and haven't stopped a press yet.
var unnoticed = Set<(Text, CardKey)>()

// This is used in place of `calls.deciding_on`, which forgets a change after ten minutes.
pub helper card_changes(board_id: Text, shown: Submission) {
  live card = (board_id, (shown.student_id, shown.square))
  var last_handed_in: Submission? = none

  task compare {
    restart on shown

    if not shown.mark.is_handed_in() { return }

    // A new mark brings other buttons, as the teacher's own decision does, so that's no surprise.
    if @last_handed_in is some(last)
        and (shown.text != last.text or (shown.mark == last.mark and shown != last)) {
      @unnoticed.add(@card)
    }

    @last_handed_in = shown
  }

  // For when the server has stopped a press, so that the change which comes with its answer doesn't
  // stop another.
  pub fn count_as_noticed() {
    await next_draw()
    @unnoticed.swap_remove(@card)
    if shown.mark.is_handed_in() { @last_handed_in = shown }
  }

  pub fn stop_once_if_changed() {
    if @unnoticed.has(@card) {
      @unnoticed.swap_remove(@card)
      fail calls.invalid(
        "That wasn't saved, because this has changed since you opened it. Please check it and try again."
      )
    }
  }
}
