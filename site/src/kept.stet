// The unfinished searches in the browser's storage. Each has a key of its own, so a damaged one
// spares the rest, and tabs on different fields never write over each other.
import json
import ./dish { Dish }
import ./field { Field }
import ./growth { grow }
import ./search { Saved, Search }

pub const prefix = "search/"
const most_kept = 20

// The dish of each kept search.
pub var dishes = List<Dish>()

pub fn list_dishes() { @dishes = read_all().map(saved => saved.dish) }

fn name_of(dish: Dish, seed: Int) -> Text { "{dish.number()}/{seed}" }

// Returns false if the browser refuses.
fn write(name: Str, text: Str?) -> Bool {
  // It can't touch the records.
  claim before Storage.set(_, key, _) { key.starts_with("search/") }

  Storage.set(:local, prefix + name, text)
}

fn read_named(name: Str) -> Saved? {
  saved = try json.try_decode<Saved>(try Storage.get(:local, prefix + name))
  if name_of(saved.dish, saved.seed) == name { saved } else { none }
}

// The most recently changed comes first. Any that can't be read are dropped.
fn read_all() -> List<Saved> {
  var all = List<Saved>()
  for key in Storage.keys(:local) {
    name = key.strip_prefix(prefix) else continue
    if read_named(name) is some(saved) { all.push(saved) } else { _ = write(name, none) }
  }

  all.sorted_by(saved => -saved.order)
}

// The most recently changed search, of a dish or a seed if those are given.
pub fn latest(dish: Dish?, seed: Int?) -> Search? {
  for saved in read_all() {
    if (dish else saved.dish) != saved.dish or (seed else saved.seed) != saved.seed { continue }
    if resume(saved, grow(saved.dish, saved.seed)) is some(search) { return search }
  }

  none
}

// Growing a field is slow, so it's only here that a search is found to be impossible, and dropped.
pub fn resume(saved: Saved, take field: Field) -> Search? {
  search = saved.resume(field)
  if search is none { drop(saved) }
  search
}

// What's kept for one field, if it can be read.
pub fn read(dish: Dish, seed: Int) -> Saved? { read_named(name_of(dish, seed)) }

pub fn has(dish: Dish, seed: Int) -> Bool {
  Storage.get(:local, prefix + name_of(dish, seed)) is not none
}

// Saves a search as the most recently changed, over any other of its field.
pub fn keep(search: Search) {
  others = read_all().filter(saved => saved.dish != search.dish or saved.seed != search.seed)
  newest = others.first()?.order else 0

  // Only a count that was written by hand can be too high to go on from. The two then tie.
  saved = Saved.of(search, Size.of(newest + 1) else newest)
  if not write(name_of(search.dish, search.seed), json.encode(saved)) { return }
  for i, other in others {
    if i + 1 >= most_kept { drop(other) }
  }

  list_dishes()
}

fn drop(saved: Saved) { _ = write(name_of(saved.dish, saved.seed), none) }

pub fn forget(dish: Dish, seed: Int) {
  _ = write(name_of(dish, seed), none)
  list_dishes()
}
