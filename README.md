# Meeting Book by Text

A savings circle backs up its meeting book from a phone that has only text messaging. The phone cuts the book into numbered *fragments*, and an SMS gateway passes each one to this TCP server, however late. The server joins them into a book once its checksum agrees. It also writes the texts that ask for lost fragments, and those that send a book back. It saves every change before it replies.

## Running it
Build the server and start it:

    stet build
    TOKENS=gateway:put-a-long-random-token-here tmp/main --listen 127.0.0.1:7000 --data data

`TOKENS` has a `name:token` pair for each gateway, separated by commas, and the books are saved in the folder `data`. The server exits with code 2 if a setting is missing or bad, and 3 if another server is using that folder. Connections aren't encrypted, so keep the gateway on the same machine or behind a tunnel.

To play the gateway yourself, connect from a second terminal with `nc 127.0.0.1 7000`, or with just bash:

    bash -c 'exec 3<>/dev/tcp/127.0.0.1/7000; cat <&3 & cat >&3; kill $!'

Then type the lines below that are marked `>`, without the mark.

### Backing up a book
Sign in, and pass on a text with its phone and the time that it was sent. This one begins `010102`, which means reference 1, part 1 of 2. The other part was lost, so `ASK` gives a text for the gateway to send to the phone, which then repeats it.

    > AUTH put-a-long-random-token-here
    OK
    > TEXT +233551112222 2027-01-04T10:00:00Z "010102Ama "
    OK pending
    > PENDING +233551112222
    OK 1
    1 2 2027-01-04T10:00:00.000Z missing 2
    > ASK +233551112222
    OK 1
    gsm7 "?AQICAAAA"
    > TEXT +233551112222 2027-01-05T09:00:00Z "0102025. ddd3426b"
    OK joined 1
    > BOOK +233551112222 1
    OK "Ama 5. "

### Adding a week's pages
A *receipt* tells the phone the checksum of its newest book. The phone can then send just its new pages, as an *addition* to that book, which is the addition's *base*. If a week's texts are all lost, the receipt stays the same, and the next addition has both weeks' pages.

    > RECEIPT +233551112222
    OK 1
    gsm7 "!ddd3426b"
    > TEXT +233551112222 2027-01-11T10:00:00Z "+020101Kɔkɔ 8. ddd3426b8068b804"
    OK joined 2

### Restoring a book
Restore the newest book, which is the one that the receipt names. It has the latest time, but not always the highest number.

    > BOOKS +233551112222
    OK 2
    1 2027-01-04T10:00:00.000Z 7
    2 2027-01-11T10:00:00.000Z 17
    > SEND +233551112222 2
    OK 1
    ucs2 "020101Ama 5. Kɔkɔ 8. 8068b804"

`SEND` can carry about 39,000 plain letters, and fewer wide ones such as ɔ. Restore a longer book in steps. Send an earlier book whole, and then each later one as an addition to the last that the phone has, as `SEND phone 2 1` does. A step can skip books, but if it gets `ERR unsendable`, take one in between.

### Changing a circle's number
If a circle loses its SIM, copy its newest book to the new number, whose first backup can then be an addition. Check the number first, since a copy can't be undone.

    > COPY +233551112222 2 +233241234567
    OK 1
    > RECEIPT +233241234567
    OK 1
    gsm7 "!8068b804"

## The gateway's requests
A request is one line of UTF-8. A phone is in international form, a time is RFC 3339, numbers are decimal, and a text is a JSON string. A listing is `OK n` and then n lines. Each text to send is listed after its encoding, `gsm7` or `ucs2`.

| Request | Reply |
|-|-|
| `AUTH token` | `OK`. This has to come first. |
| `TEXT phone time "text"` | `OK pending`, `OK known` if it's already in a book, or `OK joined` and the numbers of the books that it completed |
| `PENDING phone` | A listing of what isn't joined: reference, part count, time, and `missing 2-4,7`, `ambiguous`, `waiting ddd3426b`, `oversize` or `stray 1-2`, which are [explained below](#fine-points) |
| `ASK phone` | A listing of texts that ask for repeats |
| `DROP phone reference count` | `OK` and the number of pending fragments that were discarded |
| `DROP phone reference count time` | The same, for those sent strictly before that time. Each copy of a repeated fragment goes by its own time. |
| `BOOKS phone` | A listing of books in order: number, time, and size in bytes |
| `BOOK phone number` | `OK "text"` |
| `COPY phone number other` | `OK` and the book's number at the phone `other`, where it's now saved too |
| `SEND phone number` | A listing of texts that carry the book |
| `SEND phone number held` | The same, but as an addition to book `held` if the book begins with that one's text, at the start of a letter, and that takes fewer texts |
| `RECEIPT phone` | A listing of one text that names the newest book, or `OK 0` if there are no books |

A request that fails gets `ERR` and one of these words. The last four also close the connection. Nothing has changed, unless the word is `down`.

| Word | Meaning |
|-|-|
| `bad` | An argument is missing, malformed or out of range. |
| `fragment` | The text isn't a fragment. |
| `long` | The text wouldn't fit in one message. |
| `missing` | The phone has no such book. |
| `unsendable` | The book can't be sent in 255 texts without splitting a letter. `BOOK` can still read it. |
| `full` | The phone would go over a quota, or 16 other fragments are pending for that part. See [Limits](#limits). |
| `denied` | The first line wasn't `AUTH` with a valid token. |
| `later` | Too many wrong tokens have been tried, so sign in later. |
| `unknown` | There's no such command. |
| `down` | The disk failed or memory is full, and the change may not have been saved. |

After `ERR down` or a lost reply, it's safe to pass a `TEXT` again. A `COPY` that's passed again makes no second book, but may change its time.

## The phone's texts
A text holds 160 septets of the GSM alphabet, or 70 units of UCS-2 if it has any other character.

**A fragment,** in either direction, begins with a reference, a part number and a part count, as two hex digits each. A piece of the book follows. The last part, or *closing fragment*, ends with the CRC-32 of the whole book's UTF-8, as eight hex digits. The fragments of one backup are an *upload*. A phone should give each upload a new reference, send its parts in order, and cut only between letters.

**An addition** is an upload whose pieces spell only the new text, which may be empty. Its last part begins with `+`, and ends with two checksums: the base's, and then the whole new book's.

**A receipt** is `!` and the newest book's checksum, in lower case.

**A request for repeats** is `?` and up to 19 entries of six bytes, in base64. An entry has a reference, a part count, a part to repeat, and then a bit for each of the next 24 parts, highest bit first. The phone repeats those parts of every upload that it has kept with that reference and count, one upload after another.

## What's proved, and what's only tested
The numbers are those of the rules in NOTES.md. A *pile* is the fragments that have one phone, reference and part count. It's *small* if there are at most 1,024 ways to choose the parts before the closing one, counting pieces that are already in books. Two wholly different uploads of 12 parts make a large pile.

The proofs cover what the server does between reading a request and saving the change. They take the store's word for its tables, and say nothing about a call that panics or never ends, or a failure of the disk or memory.

**These are proved:**
- **A book is what was sent (1, 9).** Each book that `TEXT` saves has one piece for each part of one of that phone's piles, in order, and agrees with the closing checksum. An addition's pieces follow one of that phone's saved books, which has the base's checksum, and make at most 100,000 bytes with it.
- **Ambiguous fragments stay pending (2).** After a `TEXT` to a small pile, a closing fragment that just one text agrees with has been joined, unless it's an addition that has no base, several, or no room. A pending one that two texts agree with stays pending. In any pile, an addition isn't joined if two books already had its base's checksum.
- **No addition is left waiting (10).** When `TEXT` or `COPY` first saves a base, it joins each addition to it that's in a small pile, and has one text, one base and room. It then joins the additions to those, and so on.
- **Nothing is lost (3).** When `TEXT` succeeds, its piece is pending or in a saved book. After `TEXT` or `COPY`, so is each piece that was pending before, though only its latest copy is sure to be held. `DROP` discards just one pile's pending fragments, and with a time, just those sent before it.
- **Books are kept (8).** No change removes a book, alters its number or text, or puts its time back. A piece counts as joined only if a saved book of that phone has it, and it then does so for good.
- **Phones are kept apart (12).** `TEXT` and `DROP` change no other phone's fragments or books. `COPY` changes only those of the phone that it copies to.
- **A copy is exact (12).** `COPY` replies with the number of a book that has exactly the original's text, and a time that's no earlier. It makes no second book of one text, and any others that it saves are joined from the new phone's fragments.
- **Only a lack of room gets `ERR full`.** The phone is at a quota, or would reach one with the books that are completed, or else 16 other pieces are pending for the part and this one has gone into no book. A `COPY` of a text that the phone already has never gets it.
- **A book is sent back whole, in the fewest texts (4, 6).** They spell the book and end with its checksum, or spell just what follows the held book and end with both checksums. They're cut only between letters, and no such cutting of either kind takes fewer. A book is refused only if none fits in 255.
- **A receipt names the newest book (11),** by the rule below, so no book with that time is that one's text and more. There's none only if there are no books. That this is the circle's latest backup isn't proved, since a book's time is a guess.
- **Repeats are asked for in the fewest texts (6).** Given the parts that are wanted, the texts name each of them and no other. No part is wanted of a pile whose pending fragments were all found to be strays.
- **A gateway has to sign in (7).** The saved data is read or changed only for a connection that has shown a valid token, apart from the store's own start-up and upkeep.

**These are checked on every call,** with a proof that no code can skip the check: a book agrees with its checksum (1), and a text that's made for sending is within its encoding's limit (5).

**These are only tested:**
- Requests are read rightly, replies pass on the right books and texts, and a rejected request changes nothing.
- The server knows where letters begin, and how much room each character takes (4, 5, 6).
- Books are found and waiting additions are joined in a large pile (10), and a pending upload keeps the pieces that it shares with earlier books.
- `PENDING` finds the right uploads and strays, and `ASK` wants the right parts, with none for a stray or a `waiting` or `oversize` addition (6).
- Books get the right numbers and times, and `OK joined` lists them in order. Every copy of a fragment counts in a book's time and in what was sent together, until a `DROP` covers it (13).
- Repeats recover uploads over a network that loses and delays texts, and take about as long wherever uploads differ.
- Gateways can act at once, and whatever was confirmed or named in a receipt survives a crash or a power failure (3, 11).

To check it all, run `stet prove --thorough` and `stet test --thorough --scripts`. The tests of requests are in src/tests/, by subject, where model.tests compares the server with a log of every text. The scripts in test/ run the built server at its largest sizes.

## Fine points
### Uploads that share a reference
For each closing fragment in a pile, the server tries ways of choosing the other parts, and joins them if exactly one text that it tried agrees with the checksum. In a small pile it tries every way. In a large one it tries the likeliest, going by which fragments were sent together and how near they were to the closing one, because among billions of ways a wrong one would agree by chance.

`TEXT` always tries an upload that has all its parts. If it still isn't joined, and isn't `waiting` or `oversize`, it's `ambiguous`, and all of it is asked for again. Of any other upload, the `missing` parts are asked for. If each of those has since come as a piece of a book, the closing part is asked for as well, which shows whose repeats are whose.

### Additions
An addition makes a book of its own, and any of the phone's books can be a base any number of times. One that has all its parts stays pending in these cases:

| `PENDING` says | Because | Is it asked for? |
|-|-|-|
| `waiting` | None of the phone's books has its base's checksum. | No |
| `oversize` | The book would have over 100,000 bytes. | No |
| `ambiguous` | No text agrees with the closing fragment, or several do, or two books have its base's checksum. | Yes |

If its parts came at different times and don't agree with its checksum, it's `ambiguous` even with no base saved, since some may be another upload's.

The `TEXT` or `COPY` that saves a book also joins the additions that this completes, under any reference, and those that they complete in turn. That includes each one that has ever been listed as `waiting` and agrees with its checksum. `OK joined` lists each after its base, but `COPY` gives just the copy's number. If the phone's quota hasn't room for them all, none is saved, so `DROP` some and try again.

### Strays
A garbled text, or a saved book that's sent again with other cuts, leaves fragments that no book needs. If a closing fragment has the checksum of a book that was joined in its pile, then it and each fragment that was sent together with it is a *stray* while it's pending.

Nothing is asked for on a stray's account. It can still go into a book, counts towards the limits, and can be dropped. `PENDING` gives strays that were sent together one line, with their earliest time and their parts.

### A book's time, and the newest book
A book's time is that of the earliest pending fragment that went into it. But one that was sent together with a fragment that isn't in the book is passed over, unless it's the book's closing fragment or was sent together with that. An addition's time is raised to its base's, as that stands at the join, and a copy has the original's time.

If a phone already has a book that's joined or copied, the book keeps its number and takes the later of the two times. `OK known` changes no book's time.

To find the newest book, take those with the latest time, and pass over any whose whole text is the beginning of another of them. The newest has the highest number of those that are left.

## Limits
**Sizes and speed**
- A phone may have 10,000 books, and 10,000 parts with pending fragments. An upload has at most 255 parts.
- No more than 16 different fragments can be pending for one part of a pile, counting waiting additions. Another gets `ERR full` unless it completes a book. `DROP` with a time clears abandoned uploads, and keeps newer ones.
- At 100,000 bytes additions stop, and nothing tells the phone. The circle has to begin a new book.
- Every book is held in memory. If that runs out during a change, the connection may close without `ERR down`.
- `RECEIPT` can take seconds if thousands of long books have the latest time.
- A line of over 4,096 bytes, or five minutes of silence, closes the connection without a reply.

**Joining and asking**
- If all that arrives of a new backup is word for word in earlier books in its pile, it's taken for repeats. It isn't listed or asked for, so only `OK joined` says that a backup is safe.
- In a large pile, the server may miss a book, or join one though a text that it didn't try has the same checksum.
- In a large pile, later texts can make `PENDING` stop listing an addition as `waiting`, if its parts came apart. It's then asked for, though its base still joins it.
- If the phone mixes the repeats of several uploads in a pile, or their times are wrong or all the same, an upload may stay pending until it's sent whole by itself.
- Repeats can't tell two bases with one checksum apart. `DROP` the addition, and have the phone send the whole book or add to another.
- If one upload's beginning and an addition's end come in one go, they look like a garbled addition. Nothing is asked for while that's `waiting`, even if the other upload is its base. A phone that only adds to the book on its last receipt never has to wait.
- If an upload loses its end, and a saved book's closing fragment comes straight after, its parts are taken for strays, and the rest isn't asked for.
- A leftover that comes without its closing fragment, even as a repeat of a stray, is taken for an upload, and may be asked about until it's dropped. So is an ordinary text that looks like a fragment, such as `0201234567`.

**Restoring and copying**
- A receipt can name an old book. One whose first texts were lost, dropped or passed over, as when its closing fragment came garbled, is dated by its repeats. And one wrong time sticks, since a book's time never goes back.
- A new backup can look old. It's dated too early if it has every piece that came in one go from an older, unfinished upload. One that's made again with the same reference, part count and closing fragment keeps its old time.
- A `COPY` to a mistyped number can't be undone. One that's passed again takes the original's time as it is by then, which can make it the newest book.
- A long book that's copied alone can't be restored in steps, so copy earlier books too.

## Data from earlier versions
Data from earlier versions still opens, but they may not be able to open it afterwards, so take a backup before you upgrade. Books that they saved aren't dated afresh.

When a part has too many copies of fragments to hold, the server lets some go, and keeps a short record of each. Earlier versions recorded less:
- The first kept no record, so a repeat of a fragment that it let go is taken as new.
- Those from before strays didn't record when a copy was sent. A leftover whose closing fragment they let go is taken for an upload.
- Some didn't record the order of copies with the same time and part number. One that they let go goes first, and if they let several go, only the last counts.
- Some didn't record whether a `DROP` covered a copy. It counts as never dropped, so it can date a book too early. So can one of another text with the same CRC-32.
