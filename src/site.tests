// Lets other tests see a site's secrets, and swap them for others.

pub fn whole_game(site: Site) -> Game { site.started_game() }

pub fn key_of(site: Site, seat: Int) -> Text? { site.crew.players.get(seat)?.key }

// Starts this game in place of the one that would be dealt, with new keys for all but one person.
pub fn start_with(edit site: Site, edit mail: Mail, game: Game, kept_seat: Int) {
  crew.renew_keys(edit site.crew, kept_seat)
  site.begin_shift(edit mail, game)
}
