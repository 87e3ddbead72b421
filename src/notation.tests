// The referee's own reading of squares and triggers. It shares nothing with the server's parser.

pub fn number(word: Str) -> Int { word.to_int() else panic("not a number") }

pub data Spot { x: Int, y: Int }

pub fn spot_at(x: Str, y: Str) -> Spot { Spot { x: number(x), y: number(y) } }

pub fn spots_in(words: [Text]) -> List<Spot> {
  words.chunks(2).map(pair => spot_at(pair[0], pair[1]))
}

pub fn Spot.words(self) -> Text { "{@x} {@y}" }

pub fn gap(a: Spot, b: Spot) -> Int { max((a.x - b.x).abs(), (a.y - b.y).abs()) }

pub type Range = anywhere | within(Int) | leaving(Int)

// A trigger or a readied action. The last word of `shoot when enemy hit elf` is its target.
pub data Watch { response: Text, actor: Text, kind: Text, target: Text, range: Range }

pub fn watch_in(words: [Text]) -> Watch {
  [response, "when", actor, kind, ..] = words else panic("not a trigger")
  rest = words[4..]
  target = match rest {
    [] | ["within" | "leaving", _] => "any"
    [who] | [who, "within" | "leaving", _] => who
    else => panic("not a trigger")
  }

  range: Range = match rest.last_items(2) {
    ["within", distance] => :within(number(distance))
    ["leaving", distance] => :leaving(number(distance))
    else => :anywhere
  }

  Watch { response, actor, kind, target, range }
}

// The server leaves out a target of `any`.
pub fn Watch.words(self) -> Text {
  target = if @target == "any" { "" } else { " {@target}" }
  range = match @range {
    :anywhere => ""
    :within(distance) => " within {distance}"
    :leaving(distance) => " leaving {distance}"
  }

  "{@response} when {@actor} {@kind}{target}{range}"
}
