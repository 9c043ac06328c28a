// Which time a book is given.
import time
import ../helpers { ama, garbled_a, upload, upload_a, upload_b }
import ../state { BookId, State }
import ./gateway { pending_lines, receipt_for, receive, receive_on, send }
import ./samples { esi_book, receive_many_books }

fn time_of_book(state: State, number: Int) -> Text {
  time.format(state.book(BookId { phone: ama, number }).sent)
}

// Sends texts five seconds apart, from 10:00 on this day.
fn receive_run(edit state: State, day: Int, texts: [Text]) {
  for at, text in texts {
    expect receive(edit state, 24h * (day - 1) + 10h + 5s * at, text).starts_with("OK")
  }
}

test "a backup isn't dated by a piece that it shares with an unfinished upload" {
  var state = State.new()
  expect receive_on(edit state, 4, upload_a[..2]) == "OK pending"
  expect receive_on(edit state, 11, upload_b) == "OK joined 1"
  expect receive_on(edit state, 12, upload_a[2..]) == "OK joined 2"
  expect send(edit state, "BOOKS {ama}")
    == "OK 2\n1 2027-01-11T10:00:00.000Z 23\n2 2027-01-04T10:00:05.000Z 23"
}

test "a backup isn't dated by another upload's piece, however many books came between" {
  var state = State.new()
  expect receive_on(edit state, 3, upload_a) == "OK joined 1"
  _ = receive_on(edit state, 4, [upload_b[1], upload_a[each(0, 2)]])
  receive_many_books(edit state, 6)
  expect receive_on(edit state, 30, upload(7, ["Esi 1. ", "Kɔkɔ 9. ", "Yaw 4."])) == "OK joined 22"
  expect send(edit state, "BOOKS {ama}").ends_with("22 2027-01-30T10:00:00.000Z 23")
}

test "a backup keeps its date however often it's repeated, but for the copies that are dropped" {
  (drop, day_of_book, newest) = each(
    ("8 3", "04", "34cd5477"),
    ("7 3 2027-01-08T00:00:00Z", "08", "34cd5477"),
    ("7 3", "29", "6593e4b5"),
  )

  var state = State.new()
  for day in 4..=28 {
    expect receive_on(edit state, day, garbled_a) == "OK pending"
    if day == 11 {
      expect receive_on(edit state, day, esi_book) == "OK joined 1"
    }
  }

  expect send(edit state, "DROP {ama} {drop}").starts_with("OK")
  expect receive_on(edit state, 29, upload_a).starts_with("OK")
  expect time_of_book(state, 2) == "2027-01-{day_of_book}T10:00:00.000Z"
  expect send(edit state, "RECEIPT {ama}") == receipt_for(newest)
}

test "six backups that are repeated together each keep their date" {
  var state = State.new()
  texts = List.filled_by(6, k => upload(7, ["Ama {k}. ", "Kɔkɔ {k}. ", "Yaw 2."])).join([])
  garbled = texts.map(text => text.replace("ɔ", "?"))
  for k in 0..6 { receive_run(edit state, 4 + k, garbled[3 * k..3 * k + 3]) }
  expect receive_on(edit state, 11, esi_book) == "OK joined 1"
  for day in 12..=13 { receive_run(edit state, day, garbled) }
  receive_run(edit state, 14, texts)

  for k in 0..6 {
    expect time_of_book(state, 2 + k) == "2027-01-0{4 + k}T10:00:00.000Z"
  }

  expect send(edit state, "RECEIPT {ama}") == receipt_for("34cd5477")
}

test "a book isn't dated by a copy of another text with the same checksum" {
  var state = State.new()
  expect receive_on(edit state, 4, upload(7, ["plumless"])) == "OK joined 1"
  for day in 5..25 { _ = receive_on(edit state, day, upload(7, ["week {day}"])) }
  expect receive_on(edit state, 25, upload(7, ["buckeroo"])) == "OK joined 22"
  expect time_of_book(state, 22) == "2027-01-25T10:00:00.000Z"
}

test "times are compared to the millisecond, whatever their offsets" {
  var state = State.new()
  expect send(edit state, "TEXT {ama} 2027-01-04T11:00:00.250+01:00 \"010101Ama 5. ddd3426b\"")
    == "OK joined 1"
  expect send(edit state, "TEXT {ama} 2027-01-04T10:00:00.249Z \"080101Esi 1.34cd5477\"")
    == "OK joined 2"
  expect send(edit state, "BOOKS {ama}")
    == "OK 2\n1 2027-01-04T10:00:00.250Z 7\n2 2027-01-04T10:00:00.249Z 6"
  expect send(edit state, "RECEIPT {ama}") == receipt_for("ddd3426b")
}

test "copies that were let go date a book, though PENDING and DROP's reply leave them out" {
  var state = State.new()
  for day in 4..=28 {
    expect receive_on(edit state, day, ["070102Ama "]) == "OK pending"
  }

  expect pending_lines(edit state) == ["7 2 2027-01-12T10:00:00.000Z missing 2"]
  expect send(edit state, "DROP {ama} 7 2 2027-01-08T10:00:00Z") == "OK 0"
  expect receive_on(edit state, 29, ["0702025. ddd3426b"]) == "OK joined 1"
  expect send(edit state, "BOOKS {ama}") == "OK 1\n1 2027-01-08T10:00:00.000Z 7"
}
