test "every moment has something said about it, and the other commentator answers" {
  exchange = exchange_for(each(Moment.all), each(0..5))
  expect exchange.opener.speaker != exchange.reply.speaker
}

expect parse_line("Kojo*: Oh: no.") == Line { speaker: :kojo, words: "Oh: no.", is_moved: true }
expect parse("# no_such_moment\nEfua: One.\nKojo: Two.") is none
expect parse("# ring\nEfua: Nobody answers.") is none

test "there are three exchanges for a trophy going in, and three for one coming back on" {
  moment = each(Moment.trophy_in, Moment.trophy_on)
  expect exchanges.count(exchange => exchange.moment == moment) >= 3
}

expect exchanges.count(exchange => exchange.moment == :one_more) == 3
