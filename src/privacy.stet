// Proves that the queries which read written work give away none that's hidden, even by a refusal.
// Each proof asks, changes the work, and asks again. Nothing calls this code.
import server/backend { Now, User }
import server/private_rows { Private }
import ../share/grid { Square }
import ./access
import ./responses
import ./reviews
import ./state { State }
import ./work { Work }

// Two things that one of a student's squares might hold.
pub data Secret { board_id: Text, student_id: Text, square: Square, one: Work, other: Work }

// Their teacher may tell the two apart, unless they differ only in writing that isn't handed in.
fn Secret.is_hidden_from(self, db: State, user: User) -> Bool {
  if user.id == @student_id { return false }
  if not db.teaches_board(user.id, @board_id) { return true }
  db.progress_of(@board_id, @student_id).marks[@square] is :to_do | :sent_back
    and @other == Work { ..@one, text: @other.text }
}

fn Secret.save(self, edit db: State, saved: Work) {
  db.work.put((@board_id, @student_id, @square), Private(@student_id, saved))
}

type Outcome<T, E> = replied(T) | refused(E)

fn outcome<T, E>(ask: fn() -> T fails E) -> Outcome<T, E> {
  :replied(ask() catch refusal { return :refused(refusal) })
}

pub fn a_square_keeps_it(
  edit db: State,
  user: User,
  secret: Secret,
  id: Text,
  square: Square,
) -> ProofOnly<Bool> fails nothing {
  claim result

  if not secret.is_hidden_from(db, user) { return proof_only(true) }
  secret.save(edit db, secret.one)
  before = outcome(() => responses.get(user, db, id, square))
  secret.save(edit db, secret.other)
  after = outcome(() => responses.get(user, db, id, square))
  proof_only(identical(before, after))
}

pub fn a_warning_keeps_it(
  edit db: State,
  user: User,
  secret: Secret,
  now: Now,
  id: Text,
) -> ProofOnly<Bool> fails nothing {
  claim result

  if not secret.is_hidden_from(db, user) { return proof_only(true) }
  secret.save(edit db, secret.one)
  before = outcome(() => responses.would_turn_late(user, db, now, id))
  spec first = db
  secret.save(edit db, secret.other)
  prove every square: Square {
    responses.needs_warning(first, user, now, id, square)
      == responses.needs_warning(db, user, now, id, square)
  }

  after = outcome(() => responses.would_turn_late(user, db, now, id))
  proof_only(identical(before, after))
}

pub fn the_pile_keeps_it(edit db: State, user: User, secret: Secret, id: Text) -> ProofOnly<Bool>
    fails nothing {
  claim result

  if not secret.is_hidden_from(db, user) { return proof_only(true) }
  secret.save(edit db, secret.one)
  before = outcome(() => reviews.waiting(user, db, id))
  spec first = db
  secret.save(edit db, secret.other)
  proof same_papers(first, db, user, id)
  after = outcome(() => reviews.waiting(user, db, id))
  proof_only(identical(before, after))
}

pub fn a_portfolio_keeps_it(
  edit db: State,
  user: User,
  secret: Secret,
  id: Text,
  student_id: Text,
) -> ProofOnly<Bool> fails nothing {
  claim result

  if not secret.is_hidden_from(db, user) { return proof_only(true) }
  secret.save(edit db, secret.one)
  before = outcome(() => reviews.portfolio(user, db, id, student_id))
  spec first = db
  secret.save(edit db, secret.other)
  proof same_papers(first, db, user, id)
  after = outcome(() => reviews.portfolio(user, db, id, student_id))
  proof_only(identical(before, after))
}

proof fn same_papers(first: State, second: State, user: User, id: Str) {
  require every key: (Text, Square) {
    if access.is_teacher_of(first, user, id) {
      identical(
        reviews.shown_paper(first, id, key.0, key.1),
        reviews.shown_paper(second, id, key.0, key.1),
      )
    }
  }

  claim every keys: [(Text, Square)] {
    if access.is_teacher_of(first, user, id) {
      identical(reviews.shown_papers(first, id, keys), reviews.shown_papers(second, id, keys))
    }
  }
}
