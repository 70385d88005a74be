// The player's records, as the browser stores them.
import storage
import ./dish { Dish }
import ./records { Best, Records }

pub live records = storage.slot("records", Records {})

pub fn add(played: Dish, outcome: Best) {
  claim Records.add(_, played, outcome) called

  @records.change(it => it.add(played, outcome))
}
