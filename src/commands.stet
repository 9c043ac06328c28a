// The commands that write. Each edits a draft of the State, which is discarded if it's rejected.
import ./book { Book }
import ./protocol { Command }
import ./rejection { Rejection }
import ./state { State }

// Returns the reply.
pub fn run(edit state: State, command: Command) -> Text {
  match command {
    :receive(phone, sent, fragment) => {
      // So far, only an upload of one part can be joined.
      checksum = fragment.piece.checksum else fail Rejection.fragment
      book = Book.checked(fragment.piece.body, checksum, sent) else fail Rejection.fragment
      "OK joined {state.add_book(phone, book)}"
    }
  }
}
