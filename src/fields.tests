// The many ways to type one reference or address, on each route that takes one.
import random { Rng }
import server/scenarios { Reply }
import ./scenes { Home, add_person, struck_once, with_server }

const invisible: Str = "\u{ad}\u{200b}\u{200c}\u{200d}\u{200e}\u{200f}\u{202a}\u{202b}\u{202c}\u{202d}\u{202e}\u{2060}\u{feff}"

const white_space: Str = " \t\n\u{b}\u{c}\r\u{85}\u{a0}\u{1680}\u{2000}\u{2001}\u{2002}\u{2003}\u{2004}\u{2005}\u{2006}\u{2007}\u{2008}\u{2009}\u{200a}\u{2028}\u{2029}\u{202f}\u{205f}\u{3000}"

// These are all different, and the first is no text at all.
const meanings: List<Text> = [
  "",
  "no 1",
  "no1",
  "no-1",
  "no 1 0",
  "no 10",
  "no\u{2061}1",
  "cafe\u{301} 1",
  "cafe 1",
]

// Returns one or two of the characters.
fn some_of(choices: Str, edit rng: Rng) -> Text {
  var text = Text()
  chars = choices.char_list()
  for _ in 0..=rng.below(2) { text.push_char(chars[rng.below(chars.size)]) }
  text
}

// Returns the same words, as someone might type or paste them.
fn retyped(meaning: Str, edit rng: Rng) -> Text {
  is_pasted = rng.below(2) == 0
  spaces = if is_pasted { white_space } else { " " }
  var text = Text()
  for char in " {meaning} ".chars {
    if is_pasted and rng.below(2) == 0 { text.add(some_of(invisible, edit rng)) }
    if char == ' ' {
      text.add(some_of(spaces, edit rng))
    } else {
      text.push_char(if rng.below(2) == 0 { unicode.upper_char(char) } else { char })
    }
  }

  text
}

type Route = payment | new_property | correction

fn Route.send(self, home: Home, text: Str, step: Int) -> Reply {
  match self {
    :payment => home.pay(1, text)
    :new_property => home.post_property(text)
    :correction => home.with_property("Lot {step}", "N1").correct_address(text)
  }
}

test "however it's typed, a policy takes each reference and each address just once" with scenarios {
  (route, seed) = (each(Route.all), each(1..=4))
  with_server(() => {
    home = struck_once()
    var rng = random.new(seed), taken = Set<Text>()
    for step in 0..50 {
      meaning = meanings[rng.below(meanings.size)]
      text = retyped(meaning, edit rng)
      if not taken.has(meaning) and meaning != "" and rng.below(2) == 0 {
        if route is :payment {
          home.store_old_payment(text)
        } else {
          _ = home.with_old_property(text)
        }

        taken.add(meaning)
        continue
      }

      reply = route.send(home, text, step)
      if meaning == "" {
        expect reply.status() == 400
      } else if taken.add(meaning) {
        expect reply.text_at(if route is :payment { "reference" } else { "address" }) == text
      } else {
        expect reply.status() == 409
        expect reply.text_at("code")
          == if route is :payment { "already_recorded" } else { "address_taken" }
      }
    }
  })
}

test "just the listed characters are ignored, or taken as a space" {
  for code in u32(0)..0x110000 {
    char = Char.of(code) else continue
    (text, key) = ("{char}", label_key("1{char}2"))
    expect (key == "12") == invisible.contains(text)
    expect (key == "1 2") == white_space.contains(text)
  }
}

test "a stored reference is found whichever of those characters its older key has" with scenarios {
  with_server(() => {
    home = struck_once()
    for at, char in (invisible + white_space).char_list() {
      home.store_old_payment("check {char}{at}")
      expect home.pay(1, "check {at}").text_at("code") == "already_recorded"
    }
  })
}

test "an accent is the same whether it's typed with its letter or after an ignored character" {
  expect label_key("Cafe\u{200b}\u{301}") == label_key("caf\u{e9}")
}

test "a policy's number and an event's name keep their spacing" with scenarios {
  with_server(() => {
    ann = add_person("ann")
    for name in ["No 1", "No  1", "No\u{a0}1", "No 1\u{200b}"] {
      expect scenes.post_policy(scenes.admin(), name, ann.id).status() == 201
      expect scenes.admin().post("/events", scenes.event_json(name, ["N1"], 1, 2)).status() == 201
    }
  })
}
