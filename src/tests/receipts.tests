// Which book a receipt names.
import ../helpers { ama, kofi }
import ../state { State }
import ./gateway { kofi_sends, receipt_for, receive_on, send }
import ./samples { esi_book, week_1 }

test "a receipt names the book with the latest time, and of those left the highest number" {
  var state = State.new()
  expect send(edit state, "RECEIPT {ama}") == "OK 0"
  for (day, text, checksum) in [
    (5, "010101Ama 5.D154D269", "d154d269"),
    (4, "020101Ama 50.ee2a50b3", "d154d269"),
    (5, "03010100000000", "d154d269"),
    (5, "050101Esi 1.34cd5477", "34cd5477"),
    (6, "040101Ama 50.ee2a50b3", "ee2a50b3"),
  ] {
    expect receive_on(edit state, day, [text]).starts_with("OK joined")
    expect send(edit state, "RECEIPT {ama}") == receipt_for(checksum)
  }

  expect send(edit state, "RECEIPT {kofi}") == "OK 0"
}

test "a receipt passes over an earlier book that's copied after the newest, with the same time" {
  var state = State.new()
  expect receive_on(edit state, 11, ["+030101Yaw 2.ddd3426b30a265be"]) == "OK pending"
  expect receive_on(edit state, 12, week_1) == "OK joined 1 2"
  expect send(edit state, "COPY {ama} 2 {kofi}") == "OK 1"
  expect send(edit state, "COPY {ama} 1 {kofi}") == "OK 2"
  for phone in [ama, kofi] {
    expect send(edit state, "RECEIPT {phone}") == receipt_for("30a265be")
  }

  expect kofi_sends(edit state, 12, esi_book) == "OK joined 3"
  expect send(edit state, "RECEIPT {kofi}") == receipt_for("34cd5477")
  expect kofi_sends(edit state, 13, week_1) == "OK joined 2"
  expect send(edit state, "RECEIPT {kofi}") == receipt_for("ddd3426b")
}

test "a receipt passes over the end of a chain if another addition has its pages and more" {
  var state = State.new()
  for (day, text) in [
    (11, "+020101Yaw 2. ddd3426bc585f3ab"),
    (12, "+030101Esi 1. c585f3abc9062b7b"),
    (18, "+040101Yaw 2. Esi 1. Kofi 8.ddd3426b869babca"),
  ] {
    expect receive_on(edit state, day, [text]) == "OK pending"
  }

  expect receive_on(edit state, 19, week_1) == "OK joined 1 2 3 4"
  expect send(edit state, "BOOK {ama} 3") == `OK "Ama 5. Yaw 2. Esi 1. Kofi 8."`
  expect send(edit state, "RECEIPT {ama}") == receipt_for("869babca")
}
