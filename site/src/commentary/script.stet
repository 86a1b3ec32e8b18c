// Reads script.txt as the page is built. There, "# name" begins a moment's exchanges, blank lines
// part them, and a star after a speaker's name means that they're in tears.
import ./moment { Moment }

pub table Speaker | label: Str {
  efua            | "Auntie Efua"
  kojo            | "Uncle Kojo"
}

pub data Line { speaker: Speaker, words: Text, is_moved: Bool }
pub data Exchange { moment: Moment, opener: Line, reply: Line }

const source: Str = embed "script.txt"
const exchanges: List<Exchange> = parse(source) else panic("script.txt has a mistake in it")

// A moment's exchanges take turns, so none is heard twice before all have been heard once.
pub fn exchange_for(moment: Moment, times_heard: Size) -> Exchange {
  choices = exchanges.filter(exchange => exchange.moment == moment)
  choices[times_heard % choices.size]
}

fn parse(text: Str) -> List<Exchange>? {
  var found = List<Exchange>(), moment: Moment? = none
  for paragraph in text.trim().split_text("\n\n") {
    var lines = paragraph.lines()
    if lines.first()?.strip_prefix("# ") is some(name) {
      moment = Moment.from_name(name)
      _ = lines.remove(0)
    }

    [opener, reply] = lines else return none
    found.push(Exchange {
      moment: try moment,
      opener: try parse_line(opener),
      reply: try parse_line(reply),
    })
  }

  found
}

fn parse_line(text: Str) -> Line? {
  (name, words) = text.cut_text(": ")
  speaker = try Speaker.from_name(name.replace("*", "").lower_ascii())
  Line { speaker, words: try words, is_moved: name.ends_with("*") }
}
