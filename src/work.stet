// What a student has written for one square, and what their teacher has said about it.

pub type Response = Text where it.char_count() <= 10_000, "Keep your response to 10,000 characters."
pub type Comment = Text where it.char_count() <= 1_000, "Keep your comment to 1,000 characters."

// A square is `reopened` when the teacher takes their approval back.
pub type Verdict = approved | sent_back | reopened

// A review keeps the response that it was about, since the student may rewrite that.
pub data Review { verdict: Verdict, comment: Comment, response: Response, at: Moment }

pub data Work {
  text: Response = "",        // The teacher only sees this while the square is handed in.
  handed_in: Moment? = none,  // the latest time
  first_try: Moment? = none,  // when the first response that the teacher got to was handed in
  reviews: List<Review> = [],
}

pub fn Work.handing_in(self, text: Response, now: Moment) -> Work {
  claim result.text == text and result.handed_in == now and result.reviews == @reviews

  Work {
    ..self,
    text,
    handed_in: now,
    first_try: if @reviews.is_empty() { now } else { @first_try },
  }
}

// A rewrite that the teacher asked for doesn't make a square late.
pub fn Work.is_late(self, due: Moment?) -> Bool {
  due is some(deadline) and @first_try is some(at) and at > deadline
}

// Whether it's on time, but wouldn't be if it were handed in again.
pub fn Work.would_turn_late(self, due: Moment?, now: Moment) -> Bool {
  claim every text: Response {
    result == (not @is_late(due) and @handing_in(text, now).is_late(due))
  }

  due is some(deadline) and now > deadline and @reviews.is_empty() and not @is_late(due)
}

pub proof fn only_a_first_try_is_late(earlier: Work, text: Response, now: Moment, due: Moment?) {
  claim earlier.handing_in(text, now).is_late(due)
    == if earlier.reviews.is_empty() {
      due is some(deadline) and deadline < now
    } else {
      earlier.is_late(due)
    }
}
