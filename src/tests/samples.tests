// Backups and states that the tests of several subjects begin with.
import ../helpers { addition, pages, upload }
import ../state { State }
import ./gateway { all_parts, receive_on, receive_parts }

// Three weeks' backups, of which the second and third each add to the one before.
pub const week_1: List<Text> = ["010101Ama 5. ddd3426b"]
pub const week_2: List<Text> = ["020102Kɔkɔ ", "+0202028. ddd3426b8068b804"]
pub const week_3: List<Text> = ["+030101Yaw 2.8068b8046593e4b5"]

pub const esi_book: List<Text> = ["080101Esi 1.34cd5477"]

pub fn state_with_week_1() -> State {
  var state = State.new()
  expect receive_on(edit state, 4, week_1) == "OK joined 1"
  state
}

// Its four books have 25,000 to 100,000 bytes.
pub fn state_with_the_largest_book() -> State {
  var state = State.new()
  pieces = List.filled(200, "x".repeat(125))
  receive_parts(edit state, 0s, upload(1, pieces), all_parts(200))
  for number in 2..=4 {
    texts = addition(number, "x".repeat(25_000 * (number - 1)), pieces)
    receive_parts(edit state, 24h * number, texts, all_parts(200))
  }

  state
}

// Sends more books than a slot holds, one a day, each with pieces that no other has.
pub fn receive_many_books(edit state: State, first_day: Int) {
  for day in first_day..first_day + 20 {
    expect receive_on(edit state, day, upload(7, pages("day {day}", 3))).starts_with("OK joined")
  }
}
