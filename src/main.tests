// These tests run the real main on a simulated network, disk and clock.
import server/scenarios { power_loss, start, write_bytes }

with scenarios

const token = "0123456789abcdef0123456789abcdef"
const from_ama = "TEXT +233201234567 2027-01-04T10:00:00Z"

fn with_server(scenario: fn()) {
  scenarios.run(main, settings: ["--listen", "127.0.0.1:8090", "TOKENS=gateway:{token}"], scenario)
}

fn sign_in(connection: Str) { expect send(connection, "AUTH {token}") == "OK" }

// Sends a request on the named connection, which stays open. Returns the reply, which is empty if
// there wasn't one.
fn send(connection: Str, request: Str) -> Text {
  write_bytes(connection, "{request}\n", 10s).bytes().utf8_lossy().trim_end()
}

test "a confirmed book survives a power failure" {
  with_server(() => {
    sign_in("before")
    expect send("before", "{from_ama} \"070101123456789cbf43926\"") == "OK joined 1"

    power_loss()
    start([])
    sign_in("after")
    expect send("after", "{from_ama} \"070101ae8b7be43\"") == "OK joined 2"
  })
}

test "a line that isn't a command closes the connection, and the lines after it aren't run" {
  with_server(() => {
    sign_in("stray")
    sign_in("gateway")
    reply = write_bytes("stray", "HELLO\n{from_ama} \"070101ae8b7be43\"\n", 1s)
    expect reply.bytes() == "ERR unknown\n"
    expect reply.is_closed()
    expect send("gateway", "{from_ama} \"070101123456789cbf43926\"") == "OK joined 1"
  })
}

test "a client that doesn't sign in is turned away, and changes nothing" {
  with_server(() => {
    greeting = each("AUTH wrong", "AUTH ", "AUTH {token}0", token, "BOOKS +233201234567")
    reply = write_bytes("stranger", "{greeting}\n{from_ama} \"070101ae8b7be43\"\n", 1s)
    expect reply.bytes() == "ERR denied\n"
    expect reply.is_closed()

    sign_in("gateway")
    expect send("gateway", "BOOKS +233201234567") == "OK 0"
  })
}
