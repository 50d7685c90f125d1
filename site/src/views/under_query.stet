// The entries that are under query, and so aren't saved yet. They're kept here so that leaving.stet
// can ask before one is dropped. A correction's query isn't among them, since she can't leave while
// its dialog is open.
import ../rules/plausibility { Doubt }
import ../rules/sheet { Grade }
import ../rules/units { BasketWeight, Weight }
import ../state/chime
import ./new_fish { NewFish }
import ./wording { grams, kilograms, size_of }

// There's at most one entry of each kind. A new fish's query can wait behind a weight's.
pub type Kind = fish | weight | basket

// A weight is one that she has given at a request, for a fish that's recorded already.
pub type Entry =
  | fish(fish: NewFish, doubt: Doubt)
  | weight(weight: Weight, doubt: Doubt)
  | basket(grade: Grade, weight: BasketWeight)

pub fn Entry.kind(self) -> Kind {
  match self {
    :fish(_, _) => :fish
    :weight(_, _) => :weight
    :basket(_, _) => :basket
  }
}

pub fn Entry.description(self) -> Text {
  match self {
    :fish(fish, _) if fish.count() > 1 => "{fish.count()} fish of {size_of(fish.measurement())}"
    :fish(fish, _) => "fish of {size_of(fish.measurement())}"
    :weight(weight, _) => "weight of {grams(weight)}"
    :basket(grade, weight) => "{grade.name} basket of {kilograms(weight)}"
  }
}

var by_kind = Map<Kind, Entry>()

// They're in the order of their kinds.
pub live entries = Kind.all.filter_map(kind => of(kind))

pub fn of(kind: Kind) -> Entry? { @by_kind.get(kind) }

// It takes over from any other of its kind.
pub fn begin(entry: Entry) {
  @by_kind[entry.kind()] = entry
  chime.play(:query)
}

pub fn end(kind: Kind) {
  if @by_kind.has(kind) { _ = @by_kind.swap_remove(kind) }
}

pub fn end_all() { @by_kind.clear() }

// Draw this in the view that puts a kind of query, which then ends when that view goes. It can go
// without anyone being asked, as at the browser's Back.
pub view Scope(kind: Kind) {
  task end_on_exit {
    on_exit(() => end(kind))
    await until false
  }
}
