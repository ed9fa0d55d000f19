// Why a command was refused, in the words that the player is sent.

pub table Refusal | message: Str {
  unknown_command | "that isn't a command. Type help for a list"
  join_usage      | "name a site and yourself, as in: join quarry ann"
  rejoin_usage    | "give the site and your key, as in: rejoin quarry KEY"
  hire_usage      | "give a name and rookie or veteran, as in: hire rex rookie"
  fire_usage      | "name a computer player, as in: fire rex"
  dig_usage       | "name one block or two, as in: dig f6 g5"
  offer_usage     | "give the coins and then the blocks, as in: offer 4 f6 g6"
  price_usage     | "name one block or more, as in: price c5"
  bad_name        | "a name is 1 to 16 letters and digits"
  bad_block       | "a block is a column and a level, from a1 to m8"
  bad_coins       | "a bounty is a whole number of coins, at least 1"
  not_seated      | "join a site first"
  already_seated  | "you're already at a site"
  name_taken      | "someone at that site has that name"
  site_full       | "that site already has four players"
  not_a_computer  | "no computer player here has that name"
  wrong_key       | "no game in progress has that site and key"
  too_often       | "there's been too much coming and going. Try again in a second"
  too_few_players | "a game needs at least two players"
  already_started | "that game has already started"
  not_started     | "the game hasn't started"
  no_such_block   | "there's no block there"
  unsafe_slope    | "that block still holds up another"
  not_enough_cash | "you don't have that much to set aside"
  game_over       | "the game is over"
  not_your_turn   | "it isn't your turn"
  too_late        | "too late, the foreman took that turn. Check the board and try again"
  out_of_reach    | "the wheel can't swing that far"
  blocks_apart    | "the two blocks of a bite have to touch"
  must_dig        | "you offered a bounty last turn, so this turn you have to dig"
}
