// The choices that a manager sends with a regrouping, for the claims that it would leave waiting.
import error
import json { Json }
import unicode { name_key }
import ./events { Named }
import ./fields { Name }
import ./filing { Choice, Choices }

pub data NamedChoice { between: List<Name>, choose: Name }
  where between.size >= 2 and keys_of(between).size == between.size,
    "needs two or more different names",
    keys_of(between).has(name_key(choose)), "must choose one of the events that it's between"

pub NamedChoice is Json

pub type NamedChoices = List<NamedChoice>
  where it.size <= 1000, "must have at most 1000 entries",
    Set.of(it.map(choice => keys_of(choice.between).keys().sorted())).size == it.size,
    "can't have two entries for the same events"

fn keys_of(names: [Name]) -> Set<Text> { Set.of(names.map(name => name_key(name))) }

// `current` are the events as the regrouping leaves them. It fails with 409 for any other name.
pub fn resolve(named: [NamedChoice], current: [Named], chosen_by: Int) -> Choices {
  claim if succeeds {
    every _, choice in result { choice.chosen_by == chosen_by }
  }

  ids = Map.of(current, event => (event.name_key, event.id))
  var choices = Choices()
  for at, entry in named {
    between = entry.between.map(name => id_of(name, ids, at)).sorted()
    choices[between] = Choice { event_id: id_of(entry.choose, ids, at), chosen_by }
  }

  choices
}

fn id_of(name: Str, ids: Map<Text, Int>, entry: Int) -> Int {
  ids.get(name_key(name)) else fail error.conflict(
    "choices[{entry}] has a name that no current event would have.",
    code: "unknown_event",
  )
}
