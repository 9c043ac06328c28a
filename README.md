# Meeting Book by Text

A TCP server that rebuilds a savings circle's meeting book from text message fragments. An SMS gateway passes it each text, however late. The server sorts the texts into uploads even when they share a reference number, works out what to ask the phone to repeat, and packs books into texts to send back. A phone can back up just its new pages. The server saves everything before it replies.

    stet build
    TOKENS=gateway:put-a-long-random-token-here tmp/main --listen 127.0.0.1:7000 --data data

`TOKENS` has a `name:token` pair for each gateway, separated by commas. Connections aren't encrypted, so keep the gateway on the same machine or behind a tunnel.

Data from earlier versions still opens, but they can't open it afterwards, so take a backup before you upgrade.

## An example
The gateway's lines are marked `>`. Two uploads use reference 7, and each loses a part.

    > AUTH put-a-long-random-token-here
    OK
    > TEXT +233201234567 2027-01-04T10:00:00Z "070102Ama tuaa 5. "
    OK pending
    > TEXT +233201234567 2027-01-06T10:00:00Z "070102Kofi tuaa 8. "
    OK pending
    > PENDING +233201234567
    OK 2
    7 2 2027-01-04T10:00:00.000Z missing 2
    7 2 2027-01-06T10:00:00.000Z missing 2
    > ASK +233201234567
    OK 1
    gsm7 "?BwICAAAA"
    > TEXT +233201234567 2027-01-07T09:00:00Z "070202Yɛda wo ase.b5ae9ca1"
    OK joined 1
    > BOOK +233201234567 1
    OK "Ama tuaa 5. Yɛda wo ase."
    > SEND +233201234567 1
    OK 1
    ucs2 "010101Ama tuaa 5. Yɛda wo ase.b5ae9ca1"

## A weekly backup
The first week's backup is the whole book. After that, the phone sends an *addition* to the book that its last receipt named, which is the addition's *base*. If a week's texts are all lost, the receipt stays the same, and the next addition has both weeks' pages.

    > TEXT +233551112222 2027-01-04T10:00:00Z "010101Ama 5. ddd3426b"
    OK joined 1
    > RECEIPT +233551112222
    OK 1
    gsm7 "!ddd3426b"
    > TEXT +233551112222 2027-01-11T10:00:00Z "020102Kɔkɔ "
    OK pending
    > TEXT +233551112222 2027-01-11T10:00:05Z "+0202028. ddd3426b8068b804"
    OK joined 2
    > RECEIPT +233551112222
    OK 1
    gsm7 "!8068b804"
    > BOOK +233551112222 2
    OK "Ama 5. Kɔkɔ 8. "

## Changing a circle's number
The circle above loses its SIM. The gateway copies its newest book to the new number, whose first backup can then be an addition.

    > BOOKS +233551112222
    OK 2
    1 2027-01-04T10:00:00.000Z 7
    2 2027-01-11T10:00:00.000Z 17
    > COPY +233551112222 2 +233241234567
    OK 1
    > RECEIPT +233241234567
    OK 1
    gsm7 "!8068b804"
    > TEXT +233241234567 2027-01-18T10:00:00Z "+030101Yaw 2.8068b8046593e4b5"
    OK joined 2
    > BOOK +233241234567 2
    OK "Ama 5. Kɔkɔ 8. Yaw 2."

The copy has the original's text and time, and the new phone's next number. If that phone already has the text, that book keeps its number and takes the later of the two times. The old phone keeps all of its books and fragments.

If the new phone's additions come first, they wait, and the `COPY` of their base joins them. It still replies with just the copy's number, so use `BOOKS` or `RECEIPT` to see the rest.

## The gateway's protocol
A request is one line of UTF-8. A phone is in international form, a time is RFC 3339, numbers are decimal, and a text is a JSON string. A listing is `OK n` and then n lines.

| Request | Reply |
|-|-|
| `AUTH token` | `OK`. This has to come first. |
| `TEXT phone time "text"` | `OK pending`, `OK known` if it's already in a book, or `OK joined` and the numbers of the books that it completed. The time is when the phone sent it. |
| `PENDING phone` | A listing of uploads and strays: reference, part count, time, and `missing 2-4,7`, `ambiguous`, `waiting ddd3426b`, `oversize` or `stray 1-2` |
| `ASK phone` | A listing of texts that ask for repeats, each after its encoding, `gsm7` or `ucs2` |
| `DROP phone reference count` | `OK` and the number of pending fragments that were discarded |
| `DROP phone reference count time` | The same, but it only discards those sent strictly before that time. Each copy of a repeated fragment goes by its own time. |
| `BOOKS phone` | A listing of books: number, time, and size in bytes |
| `BOOK phone number` | `OK "text"` |
| `COPY phone number other` | `OK` and the book's number at the phone `other`, where it's now saved too |
| `SEND phone number` | A listing of texts that carry the book, each after its encoding |
| `SEND phone number held` | The same, for a phone that has book `held`. It's an addition to that if the book begins with its text, at the start of a letter, and that takes fewer texts. Otherwise it's the whole book. |
| `RECEIPT phone` | A listing of one text that names the newest book, after its encoding, or `OK 0` if there are no books |

A rejected request changes nothing, and gets `ERR` and a word from [src/rejection.stet](src/rejection.stet). The server closes the connection after `ERR denied` or `ERR later` (no sign-in), `ERR unknown`, and `ERR down` (the change may not have been saved). It's always safe to pass a `TEXT` or a `COPY` again.

## The phone's texts
A text holds 160 septets of the GSM alphabet, or 70 units of UCS-2 if it has any other character.

**A fragment,** in either direction, begins with a reference, a part number and a part count, as two hex digits each. A piece of the book follows. The last part ends with the CRC-32 of the whole book's UTF-8, as eight hex digits. A phone should send the parts in order, and cut only between letters. Nothing else marks a fragment, so an ordinary text such as `0201234567` can look like one, and is then listed and asked for until it's dropped.

**An addition** is an upload whose pieces spell only the new text, which may be empty. Its last part begins with `+`, and ends with two checksums: the base's, and then the whole new book's. Its other parts look like any others.

**A receipt** is `!` and the newest book's checksum, in lower case.

**A request for repeats** is `?` and up to 19 entries of six bytes, in base64. An entry has a reference, a part count, a part to repeat, and then a bit for each of the next 24 parts, highest bit first. The phone repeats those parts of every upload that it has kept with that reference and count, one upload after another.

## How uploads are untangled
Fragments can only go together if their phone, reference and part count match. For each closing fragment, the server then tries ways of choosing the other parts, and joins them if exactly one text that it tried agrees with the checksum.

It tries every way if there are at most 1,024. That counts each different piece that's held for a part, whether it's pending or already in a book. Beyond that it tries the likeliest, going by which fragments were sent together and how near they were to the closing one, because among billions of ways a wrong one would agree by chance. So in a larger pile, such as two uploads of 12 parts, it joins the text that it finds, though one that it didn't try may have the same checksum.

`TEXT` always tries an upload that has all its parts. If it still isn't joined, and isn't `waiting` or `oversize`, it's `ambiguous`, and all of it is asked for again. Of any other upload, the missing parts are asked for. But one that's word for word in an earlier book comes back looking like a repeat of that book. So if each missing part has since come as a piece of a book, the closing part is asked for as well, which shows whose repeats are whose.

There are three limits, which only matter when uploads have one reference and part count:
- No more than 16 different fragments can be pending for one part. Another gets `ERR full` until some are joined or dropped, unless it completes a book. `DROP` with a time clears abandoned uploads, and keeps newer ones. Fragments that are in books don't count, however many there are.
- Repeats are told apart by their times. If the phone mixes several uploads' repeats, or their times are wrong or all the same, an upload may stay pending until it's sent whole by itself.
- If all that arrives of a new backup is word for word in earlier books, it's taken for repeats of them. It isn't listed or asked for, so only `OK joined` says that a backup is safe.

## How additions are joined
Additions share references, limits, repeats, strays and `DROP` with other uploads. The new book is the base followed by the new text. It's saved as a book of its own, or keeps its number if the phone has it already. Any of the phone's books can be a base, any number of times.

An addition that has all its parts stays pending in these cases:

| `PENDING` says | Because | Is it asked for? |
|-|-|-|
| `waiting` and a checksum | None of the phone's books has its base's checksum. | No |
| `oversize` | The book would have over 100,000 bytes. | No |
| `ambiguous` | No text agrees with the closing fragment, or several do, or two books have its base's checksum. | Yes |

If its parts came at different times and don't agree with its checksum, it's `ambiguous` even with no base saved, since some of them may be another upload's.

The `TEXT` that saves a book also joins the additions that this completes, under any reference, and those that they complete in turn. That includes each one that has ever been listed as `waiting` and agrees with its checksum, however large its pile. `OK joined` lists them all, each after its base. They're saved together, so if the phone's quota hasn't room for them all, the `TEXT` gets `ERR full`. `DROP` some, and pass it again. A `COPY` joins them in the same way and under the same quota, but doesn't list them.

There are these limits:
- Repeats can't tell two bases with one checksum apart. `DROP` the addition, and have the phone send the whole book or add to another.
- If one upload's beginning and an addition's end come in one go, they look like a garbled addition. Nothing is asked for while that's `waiting`, even if the other upload is its base. A phone that only adds to the book on its last receipt never has to wait.
- In a pile of over 1,024 ways, later texts can hide which parts are a waiting addition's, if those came apart. It's then no longer listed as `waiting`, and is asked for, though its base still joins it.
- Waiting additions count towards the 16 fragments for a part, so the phone should give each a new reference.

## Strays
A garbled text, or a saved book that's sent again with other cuts, leaves fragments that no book needs. So take any closing fragment that has the checksum of a book joined under the same phone, reference and part count. It, and each fragment that was sent together with it, is a *stray* if it's pending.

A stray belongs to no upload, and `ASK` wants nothing on its account, however many books follow. It can still go into a book, counts towards the limits, and can be dropped. `PENDING` gives strays that were sent together one line, with their earliest time and their parts, in time order among the uploads.

That's a guess, with these limits:
- If an upload loses its end, and a saved book's closing fragment comes straight after, its parts are taken for strays. The rest isn't asked for.
- Each copy of a fragment is judged by itself. If a leftover comes without its closing fragment, even as a repeat of a stray, it's taken for an upload, and may be asked about until it's dropped.
- Versions of the server from before strays didn't record when a copy that they let go was sent. A leftover whose closing fragment they let go is taken for an upload too.
- Fragments with the same time and part number go in the order that they first arrived. Earlier versions didn't record that for a copy that they let go, so it goes first, and if they let several go, only the last counts.

## Which book to restore
**Restore the newest book, which is the one that the receipt names.** Of a phone's books with the latest time, pass over any whose whole text is the beginning of another of them. The newest is the highest number of those that are left. `BOOKS` is in order of number, and an old upload may be joined, or an old book copied, after a newer one.

A book's time is that of the earliest pending fragment that went into it. But one that was sent together with a fragment that isn't in the book is passed over, unless it's the book's closing fragment or was sent together with that. Every copy of a fragment counts in this, however many came afterwards, unless a `DROP` covered that copy. An addition's time is raised to its base's, as that stands at the join, if that's later.

When `TEXT` joins a book that the phone already has, the book keeps its number and takes the later of the two times. `OK known` changes no book's time.

Those are guesses too, with these limits:
- A backup is dated too early if it has every piece that came in one go from an older, unfinished upload.
- One is dated too late if its first texts were passed over, as when its closing fragment came garbled. It gets the time of their repeats, which may be after a newer backup.
- A backup that's made again with the same reference, part count and closing fragment looks like repeats, so its time stays. The phone should give each backup a new reference.
- Books that were saved before these rules aren't dated afresh.
- Earlier versions didn't record whether a `DROP` covered a copy that they had let go. Those copies count as never dropped, so one that was can date a book too early. So can one of another text with the same CRC-32.

### Restoring a long book in steps
One upload carries about 39,000 plain letters, and fewer wide ones, so `SEND` gives `ERR unsendable` for a longer book. Send an earlier book whole, and then each later one as an addition to the last that the phone has. Say that `BOOKS` lists four books of 25,000, 50,000, 75,000 and 100,000 bytes, each of which begins with the one before:

    > SEND +233551112222 4
    ERR unsendable
    > SEND +233551112222 1
    OK 163
    …
    > SEND +233551112222 2 1
    OK 163
    …
    > SEND +233551112222 3 2
    OK 163
    …
    > SEND +233551112222 4 3
    OK 163
    …

A step can skip any number of books. If it gets `ERR unsendable`, as `SEND +233551112222 4 2` does here, take a book in between.

## What's proved, and what's tested
The numbers are those of the rules in NOTES.md. A *pile* is the fragments that have one phone, reference and part count. It's *small* if there are at most 1,024 ways to choose the parts before the closing one, counting pieces that are already in books. Two wholly different uploads of 12 parts are too many.

The proofs cover what the server does between reading a request and saving the change. They take the store's word for its tables, and say nothing about a call that panics or never ends. Any change can also fail with `ERR down`, if the disk fails or memory is full.

**Proved:**
- **Joining (1, 9).** Each book that `TEXT` saves has one piece for each part of one of that phone's piles, in order, and agrees with the closing fragment's checksum. If it's an addition, those pieces follow one of that phone's saved books, which has the base's checksum, and the new book has at most 100,000 bytes.
- **Ambiguity (2).** After a `TEXT` to a small pile, a closing fragment that just one text agrees with has been joined, unless it's an addition that has no base, several, or no room. A pending one that two texts agree with stays pending. In a larger pile, the server may miss the book, or join it though another text agrees too. In any pile, an addition isn't joined if two books already had its base's checksum.
- **No addition is left waiting (10).** When `TEXT` or `COPY` first saves a base, it joins each addition to it that's in a small pile, and has one text, one base and room. It then joins the additions to those, and so on. Larger piles are only tested.
- **Nothing is lost (3).** When `TEXT` succeeds, its piece is pending or in a saved book. After `TEXT` or `COPY`, so is each piece that was pending before. Of a pending piece that came several times, only the latest copy is sure to be kept.
- **`DROP` (3)** discards just one pile's pending fragments, and with a time, just those sent before it. That it treats the copies that were let go in the same way is only tested.
- **Phones are kept apart (12).** `TEXT` and `DROP` change no other phone's fragments or books. `COPY` changes only those of the phone that it copies to.
- **Copying (12).** When `COPY` succeeds, its reply has the number of a book of `other` with exactly the named book's text, and a time that's no earlier. If `other` had that text, no second book is made. The only other books that it saves are joined from `other`'s fragments. The copy's exact time, and that it takes the next number, are only tested.
- **Books are kept (8).** No change removes a book, alters its number or text, or puts its time back. A piece counts as joined only if a saved book of that phone has it, and it then does so for good.
- **Only a lack of room gets `ERR full`.** `TEXT` or `COPY` gets it only if the phone is at a quota, or would reach one with the books that this completes. `TEXT` can also get it if 16 other pieces are pending for its part, and its own has gone into no book. A `COPY` of a text that `other` already has never gets it.
- **Sending a book (4, 6).** Its texts read as the parts of one upload, in order, whose pieces spell the book and end with its checksum. They're cut only between letters, and no such cutting takes fewer texts. It's refused only if there's none of 255 texts or fewer.
- **Sending to a phone that has a book.** It gets the whole book, or else fewer texts that spell just the letters after the held text, and end with both checksums. No cutting of either kind takes fewer texts, and it's refused only if neither fits in 255.
- **Receipts (11).** A receipt names the phone's newest book, by the rule above. No book with that time is that one's text and more. There's none only if there are no books. That this is the circle's latest backup isn't proved, since a book's time is a guess, and can be wrong.
- **Asking for repeats (6).** Given the parts that are wanted, the texts name each of them and no other, and no entries that name them all would fit in fewer texts. Working out which parts are wanted is only tested.
- **Strays (6).** No part is wanted of a pile whose pending fragments were all found to be strays. Finding them is only tested, and so is that they add nothing to an upload's request.
- **Signing in (7).** The saved data is read or changed only for a connection that has shown a valid token, apart from the store's own start-up and upkeep.
- A fragment that's written reads back the same.

**Checked on every call,** with a proof that no code can skip the check: a book agrees with its checksum (1), and a text that's made for sending is within its encoding's limit (5). The store also checks that no change removes a book, alters its text or puts its time back.

**Only tested:**
- Reading a request and writing its reply, including that `BOOK`, `SEND`, `ASK` and `RECEIPT` pass on the right book and texts, and that a rejected request changes nothing.
- Where letters begin, and how much room each character takes in a text (4, 5, 6).
- That books are found in a pile that isn't small, and that a pending upload keeps the pieces that it shares with earlier books.
- That a waiting addition is joined in a pile that isn't small (10), and that repeats take about as long wherever uploads differ.
- What counts as sent together, and that every copy that hasn't been dropped counts in that and in a book's time (13).
- A book's number and time, including that one that's joined again takes the later time, and that `OK known` changes neither.
- What `PENDING` lists, that `waiting` and `oversize` additions aren't asked for, and the order of the numbers in `OK joined`.
- That repeats recover uploads over a network that loses and delays texts, within the limits above.
- That gateways can act at once, and that confirmed fragments and books, and those that a receipt has named, survive a crash or a power failure (3, 11).

[src/tests/model.tests](src/tests/model.tests) compares strays, books' times and `DROP` with a log of every text. It does the same for the books that additions and `COPY` make in any order. Its tests of what was sent together and of books' times have texts with the same time, and those of times have `DROP`s among them.
