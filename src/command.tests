import random

test "case and spacing don't matter" {
  expect parse("  JOIN  Quarry\tAnn ") == :join("quarry", "ann")
}

test "a name that could garble another player's screen is refused" {
  name = each("a:b", "a\u{1b}[2J", "zoë", "abcdefghijklmnopq")
  expect parse("join quarry {name}") fails :bad_name
  expect parse("join {name} ann") fails :bad_name
}

test "any line is either a command or refused" (line: List<u8>) {
  _ = parse(line) catch _ { return }
}

test "an offer names a positive number of coins, and at least one block" {
  a1 = Block { column: 0, level: 1 }
  expect parse("offer 3 a1 A1") == :play(:offer(3, [a1]))
  expect parse("offer {each("0", "-3", "1.5", "a1", "-99999999999999999999")} a1") fails :bad_coins
  expect parse("offer 99999999999999999999 a1") == :play(:offer(Int.max_value(), [a1]))
  expect parse("offer {"0".repeat(30)}3 a1") == :play(:offer(3, [a1]))
  expect parse("offer 3 z9") fails :bad_block
  expect parse("offer 3") fails :offer_usage
}

test "a bite names one block or two" {
  expect parse("dig a1") is :play(:dig(Bite { second: none, .. }))
  expect parse("dig a1 b1") is :play(:dig(Bite { second: some(_), .. }))
  expect parse(each("dig", "dig a1 b1 c1")) fails :dig_usage
}

test "a price names one block or more" {
  expect parse("PRICE a1 A1") == :price([Block { column: 0, level: 1 }])
  expect parse("price a1 z9") fails :bad_block
  expect parse("price") fails :price_usage
}

test "a hire gives a name and a grade" {
  expect parse("HIRE Rex Rookie") == :hire("rex", :rookie)
  expect parse("hire r:x rookie") fails :bad_name
  line = each("hire", "hire vi", "hire rookie", "hire vi expert", "hire r:x x", "hire vi rookie 2")
  expect parse(line) fails :hire_usage
}

test "a firing gives one name" {
  expect parse("FIRE Rex") == :fire("rex")
  expect parse(each("fire", "fire rex rookie")) fails :fire_usage
}

// A new command has to be added here, or this won't compile.
table word_before_arguments(command: Command) -> Str? {
  :join(_, _)                                 => "join"
  :rejoin(_, _)                               => "rejoin"
  :hire(_, _)                                 => "hire"
  :fire(_)                                    => "fire"
  :play(:dig(_))                              => "dig"
  :play(:offer(_, _))                         => "offer"
  :price(_)                                   => "price"
  :start or :look or :leave or :help or :quit => none
}

test "a command with the wrong arguments is told what's wrong with them" (
  kind: Command,
  seed: Int,
) {
  word = word_before_arguments(kind) else return
  var rng = random.new(seed)
  samples = ["ann", "a1", "4", "rookie", "?"]
  arguments = List.filled_by(each(0..5), _ => samples[rng.below(samples.size)])
  _ = parse("{word} {arguments.join(" ")}") catch refusal {
    if refusal is :bad_name | :bad_block | :bad_coins { return }

    // It's shown an example of that same command.
    expect refusal.message.contains("as in: {word} ")
    expect word_before_arguments(parse(refusal.message.cut_last(':').1 else "")) == word
    return
  }
}
