// The shape of a board. Its squares are numbered in reading order:
//
//     0 1 2
//     3 4 5
//     6 7 8
pub const square_count = 9

pub type Square = Int where 0 <= it < square_count

pub const squares: [Square; square_count] = [0, 1, 2, 3, 4, 5, 6, 7, 8]

claim every square: Square { squares[square] == square }

pub table Line     | title: Str         | first: Square | middle: Square | last: Square {
  top_row          | "Top row"          | 0             | 1              | 2
  middle_row       | "Middle row"       | 3             | 4              | 5
  bottom_row       | "Bottom row"       | 6             | 7              | 8
  left_column      | "Left column"      | 0             | 3              | 6
  middle_column    | "Middle column"    | 1             | 4              | 7
  right_column     | "Right column"     | 2             | 5              | 8
  falling_diagonal | "Falling diagonal" | 0             | 4              | 8
  rising_diagonal  | "Rising diagonal"  | 6             | 4              | 2
}

// As in "top row", for the middle of a sentence.
pub fn Line.noun(self) -> Text { @title.lower_ascii() }

// As in "the top row".
pub fn Line.named(self) -> Text { "the {@noun()}" }

pub fn Line.squares(self) -> [Square; 3] { [@first, @middle, @last] }

pub fn Line.has(self, square: Int) -> Bool {
  square == @first or square == @middle or square == @last
}

// The table has every way of putting three squares on a straight line, and nothing else.
pub proof fn lines_are_straight(a: Square, b: Square, c: Square) {
  require a < b < c
  claim (any line: Line { line.has(a) and line.has(b) and line.has(c) })
    == (a / 3 + c / 3 == 2 * (b / 3) and a % 3 + c % 3 == 2 * (b % 3))
}

claim every line: Line {
  line.first != line.middle and line.middle != line.last and line.first != line.last
}
