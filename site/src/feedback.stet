// A square's hand-ins and reviews, which its student and their teacher both see.
import widgets/relative_time { RelativeTime }
import ../../src/work { Review, Verdict }

pub view HandedIn(at: Moment?, is_late: Bool) {
  moment = at else return

  <small class="muted">
    "Handed in " <RelativeTime at={moment} is_past={true}/>
    if is_late { " " <span class="badge danger">"Late"</span> }
  </small>
}

// The newest review comes first. `current` is the response that's on the screen already.
pub view Feedback(reviews: [Review], current: Str) {
  for i, review in reviews.reversed() key reviews.size - i {
    <div class="feedback verdict-{review.verdict.name}">
      <p class="facts">
        <strong>{verdict_text(review.verdict)}</strong>
        <small class="muted"><RelativeTime at={review.at} is_past={true}/></small>
      </p>
      if not review.comment.is_blank() { <p class="written comment">{review.comment}</p> }
      if review.response != current {
        <details>
          <summary>"The response at that time"</summary>
          <p class="written">{review.response}</p>
        </details>
      }
    </div>
  }
}

table verdict_text(verdict: Verdict) -> Str {
  :approved  => "Approved"
  :sent_back => "Sent back for another try"
  :reopened  => "Approval taken back"
}
