// Lets other tests see a site's secrets, and swap them for others.

pub fn whole_game(site: Site) -> Game { site.started_game() }

pub fn key_of(site: Site, seat: Int) -> Text? { site.players.get(seat)?.key }

// Starts this game in place of the one that would be dealt, with new keys for all but one person.
pub fn start_with(edit site: Site, edit mail: Mail, game: Game, kept_seat: Int) {
  for seat in 0..site.players.size {
    if seat != kept_seat and site.players[seat].key is not none {
      site.players[seat].key = codec.hex(Random.bytes(16))
    }
  }

  site.begin_shift(edit mail, game)
}
