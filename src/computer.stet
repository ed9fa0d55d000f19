// The computer players. Each chooses its move from its own seat's view, and from nothing else.
import ./game { Move }
import ./outlook { Outlook }
import ./view { View }

pub type Grade = rookie

pub fn choose(grade: Grade, view: View) -> Move {
  match grade {
    :rookie => :dig(Outlook(view).greediest_bite(view.seat))
  }
}
