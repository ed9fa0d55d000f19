// The computer players. Each chooses its move from its own seat's view, and from nothing else.
import ./game { Move }
import ./outlook { Outlook }
import ./veteran
import ./view { View }

pub type Grade = rookie | veteran

pub fn choose(grade: Grade, view: View) -> Move {
  match grade {
    :rookie => :dig(Outlook(view).greediest_bite(view.seat))
    :veteran => veteran.choose(view)
  }
}
