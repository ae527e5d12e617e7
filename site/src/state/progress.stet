// Which letters of the round have been delivered. The browser keeps this between visits.
import json { Json }
import storage
import ../post/round { stops }
import ../rules/game { Stars }

// The best result for each letter, by its number.
data Deliveries { stars: Map<Int, Stars> = Map() }
Deliveries is Json

live deliveries = storage.slot("deliveries", Deliveries {})

// None if the letter hasn't been delivered.
pub fn best(number: Int) -> Stars? { @deliveries.value.stars.get(number) }

pub fn first_undelivered() -> Int? {
  for number in 1..=stops.size {
    if best(number) is none { return number }
  }

  none
}

pub fn record(number: Int, stars: Stars) {
  @deliveries.change(it => it.stars[number] = max(stars, it.stars.get(number) else 0))
}
