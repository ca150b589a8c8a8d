// The stop for a card that has just moved, since a press on it may have been meant for another.
import browser
import calls
import ./cards { CardKey, CardList }

const settling_time = 1s

// The cards that a list showed, from the top, until they changed.
data PastOrder { list: CardList, cards: List<CardKey>, until: MonotonicTime }

// This outlasts a screen, since Back starts one over if its cards have changed.
var past_orders = List<PastOrder>()

// Follows the order of a list's cards.
pub helper card_order(list: CardList, cards: [CardKey]) {
  // If the page is near its end when a card leaves, the browser scrolls it to the new end. That
  // moves the cards above as well.
  var scrolled_to_end = MonotonicTime.distant_past()

  task follow_scrolling {
    document.on_scroll(_ => {
      page = document.scrolling_element else return
      if page.scroll_top + F64(page.client_height) + 1.0 >= F64(page.scroll_height) {
        @scrolled_to_end = Clock.monotonic()
      }
    })

    await sleep(forever)
  }

  task remember {
    restart on cards

    drawn: List<CardKey> = cards
    on_exit(() => {
      now = Clock.monotonic()
      @past_orders.retain(past => now - past.until < settling_time)
      @past_orders.push(PastOrder { list, cards: drawn, until: now })
    })

    await sleep(forever)
  }

  pub fn stop_if_just_moved(card: CardKey) {
    if has_just_moved(card) {
      fail calls.invalid(
        "This card has just moved, so nothing was decided. Check it, and press again."
      )
    }
  }

  // A new card counts too if it has taken another's place, but not if it has only come last.
  fn has_just_moved(card: CardKey) -> Bool {
    (now, at) = (Clock.monotonic(), cards.find(card) else return false)
    @past_orders.any(past => {
      if past.list != list or now - past.until >= settling_time { return false }
      if @scrolled_to_end >= past.until and not cards.starts_with(past.cards) { return true }
      shared = min(at + 1, past.cards.size)
      past.cards[..shared] != cards[..shared]
    })
  }
}
