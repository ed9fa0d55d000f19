// A site is where one crew gathers and plays. It decides who is told what.
import ./bank { max_players }
import ./command { Name }
import ./mail { ClientId, Mail }
import ./refusal { Refusal }

data Player { name: Name, client: ClientId }

pub type Site { name: Name, players: List<Player> = [] }

pub fn Site.new(name: Name) -> Site { Site { name } }

pub fn Site.is_finished(self) -> Bool { @players.is_empty() }

fn Site.names(self) -> List<Text> { @players.map(player => "{player.name}") }

fn Site.announce(self, edit mail: Mail, text: Str) {
  for player in @players { mail.tell(player.client, text) }
}

pub fn Site.join(edit self, edit mail: Mail, client: ClientId, name: Name) {
  if @players.size == max_players { fail Refusal.site_full }
  if @players.any(player => player.name == name) { fail Refusal.name_taken }

  @players.push(Player { name, client })
  @announce(edit mail, "* {name} joins {@name}. The crew is {@names().join(", ")}.")
}

pub fn Site.disconnect(edit self, edit mail: Mail, client: ClientId) {
  seat = @seat_of(client)
  @announce(edit mail, "* {@players[seat].name} leaves.")
  _ = @players.remove(seat)
}

fn Site.seat_of(self, client: ClientId) -> Int {
  @players.find_where(player => player.client == client)
    else panic("the hall passes on only a site's own clients")
}
