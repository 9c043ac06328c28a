// A meeting book. Its fields can't be written from outside, so every Book has passed
// `Book.checked`.
import crc
import server/store

pub type Book {
  pub readonly text: Text,
  pub readonly checksum: u32,  // from the upload's last part
  pub readonly sent: Moment,   // when its latest upload began
}
  claim crc.crc32(0, @text) == @checksum

pub Book is store.Row, Equal

// Returns none unless the closing checksum agrees with the text.
pub fn Book.checked(take text: Text, checksum: u32, sent: Moment) -> Book? {
  claim (result is not none) == (crc.crc32(0, old text) == checksum)
  claim if result is some(book) { book.text == old text and book.checksum == checksum }

  if crc.crc32(0, text) == checksum { Book { text, checksum, sent } } else { none }
}

// This is the standard check value of CRC-32.
expect Book.checked("123456789", 0xcbf43926, Moment.epoch()) is not none
expect Book.checked("123456780", 0xcbf43926, Moment.epoch()) is none
