import ./folk { Gait }
import ./game { Game, Move }
import ./orders { Deal }
import ./soles { Grade }

pub fn game_with(moves: [Move]) -> Game {
  var game = Game()
  for move in moves { game.play(move) }
  game
}

pub fn pass_days(edit game: Game, days: Int) {
  for _ in 0..days { game.pass_day() }
}

// The moves that give every gait the same grade.
pub fn fitting(deal: Deal, grade: Grade) -> List<Move> {
  Gait.all.map(gait => Move.order(:fit(deal, gait, grade)))
}
