// How well the pieces match their orders, and the stars that they earn.
part of puzzle

// How near a piece is to its order's swatch, whether or not it's on the card.
pub fn Puzzle.match_of(self, piece: Piece) -> Percent {
  claim @model.pieces.get(piece.cutter.shape) is some(order)
    and result == judging.match_percent(piece.color(), order.color())

  judging.match_percent(piece.color(), @order(piece.cutter.shape).color())
}

pub fn Puzzle.grade_of(self, piece: Piece) -> Grade { judging.grade(@match_of(piece)) }

// How near an order's piece is to its swatch, or none if it hasn't been cut.
pub fn Puzzle.match_percent(self, shape: Shape) -> Percent? {
  claim never panics
  claim (result is not none) == @board.pieces.has(shape)
  claim if result is some(percent) {
    percent == judging.match_percent(@board.pieces[shape].color(), @model.pieces[shape].color())
  }

  @match_of(try @board.pieces.get(shape))
}

pub fn Puzzle.grade(self, shape: Shape) -> Grade? {
  claim never panics

  @grade_of(try @board.pieces.get(shape))
}

// Whether an order has been cut, and matches its swatch at least this well.
spec fn Puzzle.reaches(self, shape: Shape, least: Int) -> Bool {
  @match_percent(shape) is some(percent) and percent >= least
}

// Whether a piece's order has no piece, or one that matches less well.
pub fn Puzzle.would_gain_by(self, piece: Piece) -> Bool {
  claim result == not @reaches(piece.cutter.shape, @match_of(piece))

  percent = @match_percent(piece.cutter.shape) else return true
  percent < @match_of(piece)
}

// Whether every order that had a piece still has one, which matches at least as well.
pub spec fn Puzzle.matches_as_well_as(self, earlier: Puzzle) -> Bool {
  every shape: Shape {
    if earlier.match_percent(shape) is some(percent) { @reaches(shape, percent) }
  }
}

pub fn Puzzle.stars_for(self, shape: Shape) -> Stars {
  claim (result >= 1) == @reaches(shape, 85)
  claim (result >= 2) == @reaches(shape, 91)
  claim (result == 3) == @reaches(shape, 96)

  @grade(shape)?.stars else 0
}

pub fn Puzzle.stars(self) -> Int {
  claim result == @shapes().sum(shape => Int(@stars_for(shape)))
  claim 0 <= result <= @most_stars()
  claim (result == @most_stars()) == every shape in @shapes() { @stars_for(shape) == 3 }
  claim if @is_finished() { result >= @shapes().size }

  proof sum_of_stars(@shapes(), shape => Int(@stars_for(shape)))
  @shapes().sum(shape => Int(@stars_for(shape)))
}

pub fn Puzzle.most_stars(self) -> Int {
  claim result == 3 * @shapes().size

  @shapes().size * Grade.spot_on.stars
}

pub fn Puzzle.is_filled(self, shape: Shape) -> Bool {
  claim result == @reaches(shape, 85)

  @stars_for(shape) > 0
}

pub fn Puzzle.is_finished(self) -> Bool {
  claim result == every shape, _ in @model.pieces { @reaches(shape, 85) }

  @shapes().all(shape => @is_filled(shape))
}

// The first order after this one that still needs work, going round to the top if need be.
pub fn Puzzle.next_unfilled(self, after: Shape) -> Shape? {
  claim (result is none) == @is_finished()
  claim if result is some(next) { @model.pieces.has(next) and not @is_filled(next) }

  unfilled = @shapes().filter(shape => not @is_filled(shape))
  unfilled.first_where(shape => Int(shape) > Int(after)) else try unfilled.first()
}
