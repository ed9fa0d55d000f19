// The computer players. Each chooses its move from its own seat's view, and from nothing else.
import ./game { Game, Move }
import ./outlook { Outlook }
import ./veteran
import ./view { View }

pub type Grade = rookie | veteran

pub fn choose(grade: Grade, view: View) -> Move {
  proved require view.is_in_play()
  claim never panics
  claim terminates
  claim view.allows(result)
  claim if grade is :rookie { result is :dig(_) }

  match grade {
    :rookie => :dig(Outlook(view).greediest_bite(view.seat))
    :veteran => veteran.choose(view)
  }
}

// Judged by the rulebook, and not by the view's own idea of what's allowed.
pub proof fn its_move_is_legal(grade: Grade, game: Game) {
  require game.has_turns_left()
  claim View(game, game.to_move()).is_in_play()
  claim game.allows(game.to_move(), choose(grade, View(game, game.to_move())))
}
