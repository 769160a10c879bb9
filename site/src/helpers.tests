import ./history { History }
import ./reading/record { Record }
import ./rules/helpers { Sketch, chain_of, sketched }
import ./samples { Sample }

pub fn history_of(text: Str) -> History {
  history.read_history(text) else panic("the record couldn't be read")
}

pub fn farm() -> History { history_of(Sample.santa_eulalia.text) }

pub fn person_named(history: History, name: Str) -> Size {
  history.names.find_where(it => it == name) else panic("nobody is called {name}")
}

// Ana and Bia start with a half each.
pub fn halves_then(deeds: Str) -> History {
  history_of("T-1; 1/1/1930; title; ; Ana, Bia\n{deeds}")
}

pub fn generated_history(sketches: [Sketch]) -> History {
  History(Record {
    property: "",
    place: "",
    hectares: none,
    names: ["Ana", "Rui", "Eva", "Ivo", "Lia"],
    title: chain_of([]).title,
    deeds: sketched(sketches),
  })
}
