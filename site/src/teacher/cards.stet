// How the teacher's cards are told apart. A card is for one student's work on one square.
import ../../../share/grid { Square }
import ../../../src/reviews { Submission }

pub type CardList = pile(board_id: Text) | portfolio(board_id: Text, student_id: Text)

pub type CardKey = (Text, Square)

pub fn key_of(submission: Submission) -> CardKey { (submission.student_id, submission.square) }
