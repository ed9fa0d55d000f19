// Gives new keys to all but one person.
pub fn renew_keys(edit crew: Crew, kept_seat: Int) {
  for seat in 0..crew.players.size {
    if seat != kept_seat and crew.players[seat].key is not none {
      crew.players[seat].key = new_key()
    }
  }
}
