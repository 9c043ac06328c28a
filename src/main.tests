// These tests run the real main on a simulated network, disk and clock.
import tasks
import server/scenarios { power_loss, set_disk_fault, start, wait, write_bytes }
import ./helpers {
  addition, ama, garbled_a, kofi, pages, request_on, text_request, upload, upload_a,
}

with scenarios

const token = "0123456789abcdef0123456789abcdef"
const from_ama = "TEXT +233201234567 2027-01-04T10:00:00Z"

fn with_server(scenario: fn()) {
  scenarios.run(main, settings: ["--listen", "127.0.0.1:8090", "TOKENS=gateway:{token}"], scenario)
}

fn sign_in(connection: Str) { expect send(connection, "AUTH {token}") == "OK" }

// Sends a request on the named connection, which stays open. Returns the reply, which is empty if
// there wasn't one.
fn send(connection: Str, request: Str) -> Text {
  write_bytes(connection, "{request}\n", 10s).bytes().utf8_lossy().trim_end()
}

test "a confirmed book survives a power failure" {
  with_server(() => {
    sign_in("before")
    expect send("before", "{from_ama} \"070101123456789cbf43926\"") == "OK joined 1"

    power_loss()
    start([])
    sign_in("after")
    expect send("after", "{from_ama} \"070101ae8b7be43\"") == "OK joined 2"
  })
}

test "a fragment that its slot has let go is still known after a power failure" {
  with_server(() => {
    requests = List.filled_by(18, week => text_request(ama, 0s, upload(7, ["week {week}"])[0]))
    sign_in("before")
    for at, request in requests { expect send("before", request) == "OK joined {at + 1}" }

    power_loss()
    start([])
    sign_in("after")
    expect send("after", requests[0]) == "OK known"
  })
}

test "a stray is still one after many books and a power failure" {
  with_server(() => {
    sign_in("before")
    later = List.filled_by(20, number => upload(7, pages("book {number}", 3)))
    for days, texts in [garbled_a, upload_a] + later {
      for text in texts {
        expect send("before", request_on(4 + days, text)).starts_with("OK")
      }
    }

    power_loss()
    start([])
    sign_in("after")
    expect send("after", "PENDING {ama}") == "OK 1\n7 3 2027-01-04T10:00:05.000Z stray 2"
    expect send("after", "ASK {ama}") == "OK 0"
  })
}

test "fragments with the same time keep their order through power failures" {
  with_server(() => {
    first: List<Text> = ["070102Kofi ", "070102Ama ", "0702025. ddd3426b"]
    for days, texts in [first] + List.filled_by(20, n => upload(7, ["week {n}", "."])) {
      sign_in("day-{days}")
      for text in texts {
        expect send("day-{days}", request_on(4 + days, text)).starts_with("OK")
      }

      expect send("day-{days}", "PENDING {ama}") == "OK 1\n7 2 2027-01-04T10:00:00.000Z missing 2"
      power_loss()
      start([])
    }
  })
}

test "additions are still waiting after a power failure, and their base joins them" {
  with_server(() => {
    sign_in("before")
    for (day, text) in [
      (18, "+030101Yaw 2.8068b8046593e4b5"),
      (11, "+0202028. ddd3426b8068b804"),
      (11, "020102Kɔkɔ "),
    ] {
      expect send("before", request_on(day, text)) == "OK pending"
    }

    power_loss()
    start([])
    sign_in("after")
    expect send("after", "PENDING {ama}").lines()[1..] == [
      "2 2 2027-01-11T10:00:00.000Z waiting ddd3426b",
      "3 1 2027-01-18T10:00:00.000Z waiting 8068b804",
    ]

    for name in ["ASK", "RECEIPT"] { expect send("after", "{name} {ama}") == "OK 0" }
    expect send("after", request_on(19, "010101Ama 5. ddd3426b")) == "OK joined 1 2 3"
  })
}

test "after backups A, B and A again, A has the latest time, and keeps it" {
  with_server(() => {
    sign_in("before")
    expect send("before", request_on(4, "010101Ama 5.d154d269")) == "OK joined 1"
    expect send("before", request_on(5, "020101Ama 50.ee2a50b3")) == "OK joined 2"

    listing = "OK 2\n1 2027-01-06T10:00:00.000Z 6\n2 2027-01-05T10:00:00.000Z 7"
    for (day, text, reply) in [
      (6, "030101Ama 5.d154d269", "OK joined 1"),
      (3, "040101Ama 5.d154d269", "OK joined 1"),
      (7, "020101Ama 50.ee2a50b3", "OK known"),
    ] {
      expect send("before", request_on(day, text)) == reply
      expect send("before", "BOOKS {ama}") == listing
    }

    power_loss()
    start([])
    sign_in("after")
    expect send("after", "BOOKS {ama}") == listing
  })
}

test "a line that isn't a command closes the connection, and the lines after it aren't run" {
  with_server(() => {
    sign_in("stray")
    sign_in("gateway")
    reply = write_bytes("stray", "HELLO\n{from_ama} \"070101ae8b7be43\"\n", 1s)
    expect reply.bytes() == "ERR unknown\n"
    expect reply.is_closed()
    expect send("gateway", "{from_ama} \"070101123456789cbf43926\"") == "OK joined 1"
  })
}

test "a client that doesn't sign in is turned away, and changes nothing" {
  with_server(() => {
    greeting = each("AUTH wrong", "AUTH ", "AUTH {token}0", token, "BOOKS +233201234567")
    reply = write_bytes("stranger", "{greeting}\n{from_ama} \"070101ae8b7be43\"\n", 1s)
    expect reply.bytes() == "ERR denied\n"
    expect reply.is_closed()

    sign_in("gateway")
    expect send("gateway", "BOOKS +233201234567") == "OK 0"
  })
}

test "when gateways pass the parts of an upload at once, it's joined once" {
  with_server(() => {
    texts = upload(7, ["Ama ", "tua ", "sika"])
    for i in 0..3 { sign_in("gateway-{i}") }
    replies = simulate(only: [], () => {
      tasks.map_index(3, i => send("gateway-{i}", text_request(ama, 0s, texts[i])))
    })

    expect replies.sorted() == ["OK joined 1", "OK pending", "OK pending"]
    expect send("gateway-0", "BOOK {ama} 1") == `OK "Ama tua sika"`
  })
}

test "when gateways pass a base and its additions at once, each is joined once" {
  with_server(() => {
    texts = upload(1, ["a"]) + addition(2, "a", ["b"]) + addition(3, "ab", ["c"])
    for i in 0..3 { sign_in("gateway-{i}") }
    replies = simulate(only: [], () => {
      tasks.map_index(3, i => send("gateway-{i}", text_request(ama, 0s, texts[i])))
    })

    expect replies.flat_map(reply => reply.split(' ').filter_map(word => word.to_int())).sorted()
      == [1, 2, 3]
    expect send("gateway-0", "BOOK {ama} 3") == `OK "abc"`
  })
}

test "whatever fails, a base is saved together with the addition that was waiting for it" {
  with_server(() => {
    sign_in("first")
    expect send("first", request_on(11, addition(2, "a", ["b"])[0])) == "OK pending"
    reply = simulate(() => send("first", request_on(4, upload(1, ["a"])[0])))

    sign_in("second")
    books = send("second", "BOOKS {ama}")
    expect books.starts_with("OK 2") or (books == "OK 0" and not reply.starts_with("OK"))
  })
}

test "a fragment that can't be saved isn't confirmed, and can be passed again" {
  with_server(() => {
    request = text_request(ama, 0s, "070102Ama ")
    for name in ["first", "second"] { sign_in(name) }
    set_disk_fault(:full)
    expect send("first", request) == "ERR down"
    expect send("second", "PENDING {ama}") == "OK 0"

    set_disk_fault(:ok)
    expect send("second", request) == "OK pending"
  })
}

test "a line that's too long closes the connection" {
  with_server(() => {
    sign_in("gateway")
    reply = write_bytes("gateway", "BOOKS {"1".repeat(5_000)}\n", 5s)
    expect reply.bytes().is_empty() and reply.is_closed()
  })
}

// This runs many times, with a crash, a power loss or a bad disk at each write and sync in turn.
test "whatever fails, a confirmed fragment is kept, and a retry makes one book" {
  with_server(() => {
    requests = upload(7, ["Ama ", "ɔdɔ"]).map(text => text_request(ama, 0s, text))
    sign_in("first")
    replies = simulate(() => requests.map(request => send("first", request)))

    sign_in("second")
    for i, request in requests {
      if not replies[i].starts_with("OK") { expect send("second", request).starts_with("OK") }
    }

    expect send("second", "BOOKS {ama}") == "OK 1\n1 2027-01-01T00:00:00.000Z 9"
    expect send("second", "BOOK {ama} 1") == `OK "Ama ɔdɔ"`
  })
}

test "whatever fails, a book that a receipt has named is kept" {
  with_server(() => {
    for i in 0..2 { sign_in("gateway-{i}") }
    requests: List<Text> = [request_on(4, "010101Ama 5. ddd3426b"), "RECEIPT {ama}"]
    replies = simulate(() => {
      tasks.map_index(2, i => List.filled_by(2, _ => send("gateway-{i}", requests[i])))
    })

    power_loss()
    start([])
    sign_in("after")
    if replies[1].any(reply => reply.contains("!ddd3426b")) {
      expect send("after", "BOOK {ama} 1") == `OK "Ama 5. "`
    }
  })
}

test "a confirmed copy survives a power failure, and can be added to" {
  with_server(() => {
    sign_in("before")
    expect send("before", request_on(4, "010101Ama 5. ddd3426b")) == "OK joined 1"
    expect send("before", request_on(11, "020102Kɔkɔ ")) == "OK pending"
    expect send("before", request_on(11, "+0202028. ddd3426b8068b804")) == "OK joined 2"
    expect send("before", "COPY {ama} 2 {kofi}") == "OK 1"

    power_loss()
    start([])
    sign_in("after")
    expect send("after", "BOOKS {kofi}") == "OK 1\n1 2027-01-11T10:00:00.000Z 17"
    expect send("after", "BOOK {kofi} 1") == `OK "Ama 5. Kɔkɔ 8. "`
    expect send("after", "COPY {ama} 2 {kofi}") == "OK 1"
    expect send("after", request_on(18, "+030101Yaw 2.8068b8046593e4b5", kofi)) == "OK joined 2"
  })
}

test "when gateways pass a COPY twice and an addition at once, each book is saved once" {
  with_server(() => {
    for i in 0..3 { sign_in("gateway-{i}") }
    expect send("gateway-0", request_on(4, upload(1, ["a"])[0])) == "OK joined 1"
    copying = "COPY {ama} 1 {kofi}"
    requests = [copying, copying, request_on(11, addition(2, "a", ["b"])[0], kofi)]
    replies = simulate(only: [], () => tasks.map_index(3, i => send("gateway-{i}", requests[i])))

    expect replies[..2] == ["OK 1", "OK 1"]
    expect replies[2] == "OK pending" or replies[2] == "OK joined 2"
    expect send("gateway-0", "BOOKS {kofi}")
      == "OK 2\n1 2027-01-04T10:00:00.000Z 1\n2 2027-01-11T10:00:00.000Z 2"
  })
}

// The second COPY has nothing to change, but mustn't be confirmed before the first is on disk.
test "whatever fails, a copy is saved together with its addition, and before either reply" {
  with_server(() => {
    for i in 0..2 { sign_in("gateway-{i}") }
    expect send("gateway-0", request_on(4, upload(1, ["a"])[0])) == "OK joined 1"
    expect send("gateway-0", request_on(11, addition(2, "a", ["b"])[0], kofi)) == "OK pending"
    replies = simulate(() => tasks.map_index(2, i => send("gateway-{i}", "COPY {ama} 1 {kofi}")))

    power_loss()
    start([])
    sign_in("after")
    books = send("after", "BOOKS {kofi}")
    expect books.starts_with("OK 2") or (books == "OK 0" and not replies.has("OK 1"))
    expect send("after", "COPY {ama} 1 {kofi}") == "OK 1"
    expect send("after", "BOOK {kofi} 2") == `OK "ab"`
  })
}

test "each gateway signs in with its own token, and can read what another has passed" {
  with_server(() => {
    other_token = "fedcba9876543210fedcba9876543210"
    start(["TOKENS=gateway:{token},other:{other_token}"])
    sign_in("gateway")
    expect send("gateway", request_on(4, "010101Ama 5. ddd3426b")) == "OK joined 1"
    expect send("other", "AUTH {other_token}") == "OK"
    expect send("other", "BOOK {ama} 1") == `OK "Ama 5. "`
  })
}

test "five minutes of silence close a connection without a reply" {
  with_server(() => {
    for name in ["silent", "asking"] { sign_in(name) }
    expect send("asking", request_on(4, "010101Ama 5. ddd3426b")) == "OK joined 1"

    wait(4m)
    expect send("asking", "BOOK {ama} 1") == `OK "Ama 5. "`
    early = write_bytes("silent", "", 55s)
    expect early.bytes().is_empty() and not early.is_closed()

    late = write_bytes("silent", "", 10s)
    expect late.bytes().is_empty() and late.is_closed()
  })
}
