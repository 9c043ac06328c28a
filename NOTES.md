# Notes

## Open questions about the spec
- **What does the phone send?** SPEC.md gives no format, so the one in README.md is ours. It has no marker, so an ordinary text such as `0201234567` is taken for a fragment. The numbers are in the text itself, and not in a concatenated-SMS header, because the parts of one of those can't be relied on to mix encodings.
- **Whose time is a fragment's?** We take it to be when the network accepted the text from the phone, and not when the gateway passed it on.
- **Who starts a request for repeats, or the return of a book?** We leave both to the gateway, which knows what a text costs and how long it wants to wait for late ones.
- **How few is "as few as possible"?** We take it as the fewest that our formats allow, without compressing or respelling the book.
- **Should a pending fragment ever expire?** SPEC.md says that ambiguous ones stay pending, so none does. One that can never be joined, such as a garbled copy or a saved book that was sent again with other cuts and the same closing fragment, is listed and asked for until the gateway drops it.
- **Should the server ever ask for more than the missing parts?** We add the closing part when the missing ones may already have come back, looking like an earlier book's (README.md). Without it, they'd be asked for forever. If they were really lost again, it costs one needless text for each upload that the phone has kept under that reference.
- **Is it enough to look for a rival book in 1,024 ways?** SPEC.md says that ambiguous fragments stay pending. In a larger pile, such as two uploads of 12 parts, we join the text that we find, though one that we didn't try may have the same checksum. Keeping all such piles pending would stop long uploads from sharing a reference. A longer checksum would make a rival all but impossible, for a few more characters in each upload.
- **Should the server ask about a backup that looks like repeats?** If a book has only grown at its end, and that last part is lost, nothing is listed (README.md, the third limit). Telling it from repeats would take a record of the requests that were sent, or a mark on the phone's repeats.
- **Is 16 pending fragments for one part enough?** They never expire, so 16 abandoned uploads keep out a new one's part until the gateway drops them all. A higher limit would make the search slower and less sure.
- **Should a book that's sent again count as the latest?** After backups of A, B and A again, `BOOKS` lists A and then B, so someone who restores the last one gets B.

## Rules that must always hold
1. Fragments are never joined into a book unless the closing checksum agrees.
2. While the server finds two different books that agree with one closing fragment, the fragments stay pending.
3. A fragment or a book that the server has confirmed is never lost, unless we ask to drop it.
4. A book comes back exactly as we sent it, with no letter changed or split between texts.
5. No outgoing text is over its size limit.
6. We don't pay for more texts than are needed, for a book or for a request for repeats.
7. Only a gateway that has signed in can read or change anything.

## Other rules
- A book has at most 255 parts, and an incoming text has to fit in one message.
- Times never rule a join out, however far apart they are.
- Fragments count as sent together while their part numbers rise and no more than an hour passes between them.
- A book is joined as soon as it can be. A rival fragment that arrives later doesn't undo it, and stays pending.
- A fragment that's in a book can also be used by a later upload with the same reference and part count.
- A phone's books are numbered from 1 in the order that they're joined. A book's time is that of the earliest pending fragment that went into it.
- A book with the same text as one that the phone already has keeps that one's number and time.
- `ASK` and `SEND` change nothing, so each gives the same texts until the fragments change.
- A book is sent back with its number, modulo 256, as its reference. Its last text may hold only the checksum.
- A letter includes its tone marks and accents. A book that can't be sent in 255 texts without splitting one gets `ERR unsendable`, and can still be read with `BOOK`.
- Every gateway that has signed in can reach every phone's books.
- A phone may have 10,000 books, and 10,000 parts with pending fragments. Beyond that, `TEXT` gets `ERR full`.
- For one phone, reference, part count and part number, 17 fragments are held for the search, always including the latest. To make room, one that's in a book or has been repeated is let go: the first to arrive, passing over those that came with a pending upload if there are others.
- A fragment that's in a book is never pending again, however many books came after it. Once it has been let go, a later upload can use it only when it's sent again. The first version of the server kept no record of those that it let go, so a repeat of one of them is taken as new.
- A line of over 4,096 bytes, or five minutes of silence, closes the connection without a reply.
