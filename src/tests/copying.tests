// COPY. Ama's is the circle's old number, and Kofi's is the new one.
import ../helpers { addition, ama, kofi, texts_in, upload }
import ../state { BookId, State }
import ./gateway { kofi_sends, pending_lines, receipt_for, receive_on, saved_texts, send }
import ./samples { state_with_the_largest_book, state_with_week_1, week_2, week_3 }

const two_weeks_listed = "OK 2\n1 2027-01-04T10:00:00.000Z 7\n2 2027-01-11T10:00:00.000Z 17"

fn state_with_two_weeks() -> State {
  var state = state_with_week_1()
  expect receive_on(edit state, 11, week_2) == "OK joined 2"
  state
}

test "a copy is a book like any other, and the new phone can add to it" {
  var state = state_with_two_weeks()
  expect send(edit state, "COPY {ama} 2 {kofi}") == "OK 1"
  expect send(edit state, "BOOKS {kofi}") == "OK 1\n1 2027-01-11T10:00:00.000Z 17"
  expect send(edit state, "BOOK {kofi} 1") == `OK "Ama 5. Kɔkɔ 8. "`
  expect send(edit state, "RECEIPT {kofi}") == receipt_for("8068b804")
  expect send(edit state, "SEND {kofi} 1") == "OK 1\nucs2 \"010101Ama 5. Kɔkɔ 8. 8068b804\""

  expect send(edit state, "COPY {ama} 2 {kofi}") == "OK 1"
  expect kofi_sends(edit state, 18, week_3) == "OK joined 2"
  expect send(edit state, "BOOKS {ama}") == two_weeks_listed
  expect send(edit state, "RECEIPT {ama}") == receipt_for("8068b804")
}

test "a copy takes the next number but keeps its time, and fragments stay behind" {
  var state = state_with_two_weeks()
  expect kofi_sends(edit state, 12, ["050101Esi 1.34cd5477"]) == "OK joined 1"
  expect receive_on(edit state, 13, ["070102Kofi "]) == "OK pending"
  expect send(edit state, "COPY {ama} 1 {kofi}") == "OK 2"
  expect send(edit state, "BOOKS {kofi}")
    == "OK 2\n1 2027-01-12T10:00:00.000Z 6\n2 2027-01-04T10:00:00.000Z 7"
  expect send(edit state, "RECEIPT {kofi}") == receipt_for("34cd5477")
  expect send(edit state, "PENDING {kofi}") == "OK 0"
  expect pending_lines(edit state) == ["7 2 2027-01-13T10:00:00.000Z missing 2"]
}

test "a book that's copied to a phone that has it keeps its number, and takes the later time" {
  var state = state_with_two_weeks()
  expect send(edit state, "COPY {ama} 2 {ama}") == "OK 2"
  expect send(edit state, "BOOKS {ama}") == two_weeks_listed

  expect kofi_sends(edit state, 19, ["090101Ama 5. ddd3426b"]) == "OK joined 1"
  expect send(edit state, "COPY {ama} 1 {kofi}") == "OK 1"
  expect send(edit state, "BOOKS {kofi}") == "OK 1\n1 2027-01-19T10:00:00.000Z 7"

  expect send(edit state, "COPY {kofi} 1 {ama}") == "OK 1"
  expect send(edit state, "BOOKS {ama}")
    == "OK 2\n1 2027-01-19T10:00:00.000Z 7\n2 2027-01-11T10:00:00.000Z 17"
  expect send(edit state, "RECEIPT {ama}") == receipt_for("ddd3426b")
}

test "a rejected COPY is told why, and a bad argument comes before a missing book" {
  var state = state_with_two_weeks()
  for (arguments, rejection) in [
    ("{ama} 3 {kofi}", "missing"),
    ("{ama} 0 {kofi}", "missing"),
    ("{kofi} 1 {kofi}", "missing"),
    ("{ama} 1", "bad"),
    ("{ama} 1 ", "bad"),
    ("{ama} x {kofi}", "bad"),
    ("{ama} -1 {kofi}", "bad"),
    ("{ama} 1 {kofi} 1", "bad"),
    ("{ama} 3 0551112222", "bad"),
    ("0201234567 1 {kofi}", "bad"),
  ] {
    expect send(edit state, "COPY {arguments}") == "ERR {rejection}"
  }

  expect send(edit state, "BOOKS {kofi}") == "OK 0"
}

test "a copy isn't mistaken for another book with its checksum" {
  var state = State.new()
  expect receive_on(edit state, 4, ["010101plumless4ddb0c25"]) == "OK joined 1"
  expect kofi_sends(edit state, 4, ["010101buckeroo4ddb0c25"]) == "OK joined 1"
  expect send(edit state, "COPY {ama} 1 {kofi}") == "OK 2"
  expect send(edit state, "BOOK {kofi} 1") == `OK "buckeroo"`
  expect send(edit state, "BOOK {kofi} 2") == `OK "plumless"`
}

test "books that are too long to send whole can be copied" {
  set_time_limit(120s)
  var state = state_with_the_largest_book()
  expect send(edit state, "COPY {ama} 3 {kofi}") == "OK 1"
  expect send(edit state, "COPY {ama} 4 {kofi}") == "OK 2"
  expect state.book(BookId { phone: kofi, number: 2 }).text == "x".repeat(100_000)
  expect send(edit state, "RECEIPT {kofi}") == receipt_for("fe071171")
  expect texts_in(send(edit state, "SEND {kofi} 2 1")).size == 163
}

test "a copy joins the additions that were waiting for it, and only on its new phone" {
  var state = state_with_week_1()
  yaw = "+233241234567"
  for phone in [kofi, yaw] {
    expect receive_on(edit state, 18, week_3, phone) == "OK pending"
    expect receive_on(edit state, 11, week_2, phone) == "OK pending"
  }

  waiting = send(edit state, "PENDING {yaw}")
  expect send(edit state, "COPY {ama} 1 {kofi}") == "OK 1"
  expect send(edit state, "BOOKS {kofi}").lines()[1..] == [
    "1 2027-01-04T10:00:00.000Z 7",
    "2 2027-01-11T10:00:00.000Z 17",
    "3 2027-01-18T10:00:00.000Z 23",
  ]

  expect send(edit state, "BOOK {kofi} 3") == `OK "Ama 5. Kɔkɔ 8. Yaw 2."`
  expect send(edit state, "PENDING {kofi}") == "OK 0"
  expect kofi_sends(edit state, 18, week_3) == "OK known"
  expect saved_texts(state) == ["Ama 5. "]
  expect send(edit state, "PENDING {yaw}") == waiting
}

test "a copy raises an earlier addition's time, and an empty addition raises the copy's" {
  var state = state_with_week_1()
  expect kofi_sends(edit state, 2, week_2) == "OK pending"
  expect kofi_sends(edit state, 9, addition(4, "Ama 5. ", [""])) == "OK pending"
  expect send(edit state, "COPY {ama} 1 {kofi}") == "OK 1"
  expect send(edit state, "BOOKS {kofi}")
    == "OK 2\n1 2027-01-09T10:00:00.000Z 7\n2 2027-01-04T10:00:00.000Z 17"
}

test "a garbled addition is asked for once its base is copied" {
  var state = state_with_week_1()
  expect kofi_sends(edit state, 11, ["020102K?k? ", week_2[1]]) == "OK pending"
  expect send(edit state, "ASK {kofi}") == "OK 0"
  expect send(edit state, "COPY {ama} 1 {kofi}") == "OK 1"
  expect send(edit state, "ASK {kofi}") == "OK 1\ngsm7 \"?AgIBgAAA\""
  expect kofi_sends(edit state, 12, week_2[..1]) == "OK joined 2"
}

test "an upload of a book that's been copied is still asked for, and makes no second book" {
  var state = state_with_week_1()
  texts = upload(7, ["Ama ", "5. "])
  expect kofi_sends(edit state, 11, texts[1..]) == "OK pending"
  expect send(edit state, "COPY {ama} 1 {kofi}") == "OK 1"
  expect send(edit state, "PENDING {kofi}") == "OK 1\n7 2 2027-01-11T10:00:05.000Z missing 1"
  expect kofi_sends(edit state, 12, texts[..1]) == "OK joined 1"
}

test "copying a book to its own phone joins nothing, even what a DROP has left without a rival" {
  var state = state_with_week_1()
  expect receive_on(edit state, 11, ["070102buckeroo"]) == "OK pending"
  expect receive_on(edit state, 12, addition(7, "Ama 5. ", ["plumless", "!"])) == "OK pending"
  expect send(edit state, "DROP {ama} 7 2 2027-01-12T00:00:00Z") == "OK 1"
  expect send(edit state, "COPY {ama} 1 {ama}") == "OK 1"
  expect saved_texts(state) == ["Ama 5. "]
}
