# Notes

## Open questions
None.

## Rules that must always hold
1. Fragments are never joined into a book unless the closing checksum agrees.
2. While the server finds two different books that agree with one closing fragment, the fragments stay pending.
3. A fragment or a book that the server has confirmed is never lost, stray or not, unless a `DROP` covers it. A fragment sent at or after a `DROP`'s time is kept.
4. A book comes back exactly as we sent it, with no letter changed or split between texts.
5. No outgoing text is over its size limit.
6. We don't pay for more texts than are needed, for a book or for a request for repeats, and never for repeats on account of a stray.
7. Only a gateway that has signed in can read or change anything.
8. A saved book's number and text never change, and its time never goes back.
9. An addition only ever makes a book that is one of that phone's saved books, followed by exactly the text that was sent.
10. In whatever order texts arrive, no addition is left waiting for a base that's saved. One that was waiting with the right text is joined when its base is saved.
11. A receipt only names a book that's safely saved, and never one that's only the beginning of another with the same time.
12. `COPY` saves, letter for letter, the book that was named, and changes nothing of any phone but the one that it copies to.
13. A copy of a fragment that hasn't been dropped counts, both in dating a book and in deciding what was sent together, however many texts come after it.

## Other rules
- A fragment's time is when the network accepted it from the phone, and not when the gateway passed it on.
- Nothing expires by itself.
- Times never rule a join out, however far apart they are.
- Fragments count as sent together while their part numbers rise and no more than an hour passes between them. Those with the same time and part number go in the order that they first arrived.
- A book is joined by the first `TEXT` that can join it. A rival fragment that arrives later doesn't undo it, and stays pending.
- `DROP` joins nothing. If it removes an upload's rival, the upload is listed as `ambiguous` until the next `TEXT` with its reference and part count, even one that's passed again, or a `TEXT` or `COPY` that first saves the base of a pending addition with those.
- `OK joined` has a number for each upload that was joined, so a base and an empty addition to it give `1 1`. Additions that were waiting for the same base are saved in the order that they were sent.
- An empty addition that was waiting for a copied book gives the copy its own time, if that's later.
- A `COPY` of a text that the phone already has joins nothing.
- A copied book has no reference or part count, so it makes no fragment a stray. An unfinished upload of the same text is still asked for.
- An addition with two bases is `ambiguous`, even if one or both have no room for it. One that's garbled is `ambiguous` until it's known to be `oversize`.
- A phone's books are numbered from 1 in the order that they're joined or copied to it.
- `PENDING` and `ASK` go by reference and then part count. Within those, `PENDING` lists uploads and strays in order of time.
- The gateway starts every request for repeats, and every return of a book.
- The fewest texts are the fewest that our formats allow, without compressing or respelling the book.
- `ASK`, `SEND` and `RECEIPT` change nothing, so each gives the same texts until the fragments or books change.
- A book is sent back with its number, modulo 256, as its reference. Its last text may hold only the checksum.
- A letter includes its tone marks and accents.
- Every gateway that has signed in can reach every phone's books.
- For one phone, reference, part count and part number, 17 fragments are held for the search, always including the latest. To make room, one that's in a book or was sent again later is let go: the first to arrive, but a book's before a stray's, and last those that came with a pending upload. The last copy of a piece that a `waiting` addition needs is kept until that's joined or dropped, even if more than 17 are then held.
- When a fragment's copy is let go, its time, part number and checksums are kept, under no quota, until a `DROP` covers it. It then counts for nothing. `DROP`'s reply and `PENDING`'s times go by just the copies that are held.
- A fragment that's in a book is never pending again, however many books came after it. A later upload with the same reference and part count can use it too, but once it has been let go, only when it's sent again.
