# Reviews

## 2027-01-08, at d308844
I found two bugs, and neither is in `COPY`. No book's text was lost or changed, and nothing panicked.

All of this was tried on the built server:
- Odd times, numbers, phones and letters, lines that are cut short or too long, and strangers.
- Some thousands of simulated phones, which made weekly backups and additions with reused references, and answered `ASK`, over a network that lost, delayed and garbled texts.
- `SEND` of 600 books with wide letters, tone marks and emoji, against a separate count of the fewest texts.
- Eight gateways passing `TEXT` and `COPY` at once through repeated kills, a second server on the same data, data behind a link, and data files cut short or removed.
- Piles of 16 uploads of 255 parts, and a `COPY` that joins 9,999 books of about 95 KB, which took 3 s.

Below, each case has a new phone, and dates are in January 2027. Unless a time is given, part 1 is sent at 10:00:00Z on its day, part 2 at 10:00:05Z and part 3 at 10:00:10Z.

### Bugs
**1. A backup that's repeated many times loses its date, so an old book is named as the one to restore.**
- *Input:* On the 4th come `"070103Ama 5. "`, the garbled `"070203K?k? 8. "` and `"070303Yaw 2.6593e4b5"`. `ASK` wants all three, and they come the same way on each day up to the 28th. Meanwhile a newer backup, `"080101Esi 1.34cd5477"`, becomes book 1 on the 11th. On the 29th the three come again, with part 2 as `"070203Kɔkɔ 8. "`, and join book 2.
- *Right:* Book 2 has the time `2027-01-04T10:00:00.000Z`, and `RECEIPT` lists `"!34cd5477"`. README.md dates a book by its earliest pending fragment, none of its limits covers this, and nothing was dropped. That's also the answer if the right part comes on the 20th.
- *Got:* Book 2 has `2027-01-12T10:00:10.000Z`, and `RECEIPT` lists `"!6593e4b5"`. Whoever restores the newest book gets the backup of the 4th, with no warning.
- *It needn't take weeks.* Send six uploads under reference 7, one a day from the 4th to the 9th, with the pieces `"Ama k. "`, `"Kɔkɔ k. "` and `"Yaw 2."` for k from 0 to 5, and with each `ɔ` garbled to `?`. The backup of the 11th follows. All six are repeated in order, five seconds between texts, garbled on the 12th and 13th, and rightly on the 14th. The oldest is dated the 12th, and `RECEIPT` names it, as `"!e0c1cb17"`.

**2. If two fragments for one part have the same time, later texts change which is a stray.** NOTES.md says that a copy that's let go still counts in deciding what was sent together, so both listings below should stay as they began.
- *Input:* On the 4th come `"070102Kofi "` and then `"070102Ama "`, both at 10:00:00Z, and `"0702025. ddd3426b"`, which joins book 1. `PENDING` lists Kofi's upload as `missing 2`, and `ASK` asks for it. Then 16 uploads of `"week n"` and `"."` come whole under reference 7, one on each day n from the 5th to the 20th.
- *Right:* It's still `missing 2`, and asked for.
- *Got:* After the last, it's `stray 1`, and `ASK` replies `OK 0`. The unfinished backup is no longer asked for.
- *Input, the other way round:* The three texts of bug 1 come garbled on the 4th, followed by `"070303Esi 1.34cd5477"`, also at 10:00:10Z. They come rightly on the 5th. `PENDING` lists `stray 2` and `missing 1-2`, and `ASK` gives `"?BwMBgAAA"`. Esi's text comes again on each day from the 6th to the 22nd.
- *Right:* The same listing and request, by rule 8.
- *Got:* Just `7 3 2027-01-04T10:00:00.000Z ambiguous`, and `"?BwMBwAAA"`, which asks for part 3 as well, on the stray's account.

### For the owner to decide
Each of these follows README.md or NOTES.md, and each was seen.

**`RECEIPT`, and the rule for restoring, can name the wrong book.**
1. An old backup whose first texts were all lost is dated by its repeats. Say that `"070102Ama "` and `"0702025. ddd3426b"` are lost on the 4th, and a backup of two parts under reference 7 loses its end on the 11th. The phone answers `ASK` for both, as it should, so the old one is dated the 12th and counts as newest. One with a reference of its own is dated late too, if its first texts came garbled and without their end.
2. A new backup can look old. `"070102Ama "` on the 4th, and then that and `"0702025. ddd3426b"` on the 11th, is dated the 4th, behind a backup of the 5th. After backups A, B and A again under A's reference, B stays newest.
3. One wrong time sticks. A book dated 2072 outranks whole backups made after it, and `COPY` takes that time to the new number. Nothing can put it back.
4. A `COPY` to a mistyped number can't be undone. If that's another circle's, and the copy is later than its books, its receipt names the first circle's book, which it would be sent in a restore.
5. A late base gives all its waiting additions one time, and the longest chain then wins. B (the 11th) adds to A, C (the 12th) to B, and D (the 18th) to A. When A comes on the 19th, the receipt names C.

**An unsaved backup can go unasked for.**

6. A waiting addition can hide its own base, if they share a reference and part count. The base's `"070102Ama 5. "` comes on the 4th, and is `missing 2`. On the 11th comes an addition to it, `"070102Ama 5. "` and `"+070202Esi 1.50d0597715636461"`. Now only `waiting 50d05977` is listed, and `ASK` replies `OK 0`. The same happens if the base's beginning and the addition's end come in one go.
7. Sixteen waiting additions with their base's reference and part count keep it out with `ERR full`, until one is dropped.
8. An upload that loses its end is taken for strays if a saved book's closing fragment comes within the hour. One that so far is word for word in earlier books isn't listed at all.

**The phone can pay for a book that's saved.**

9. The garbled `"020102K?k? "` comes on the 4th, `"0202028. 1b8d7f78"` on the 5th, and both parts rightly on the 6th. The book is saved, but each `ASK` wants part 2, however often it's answered, until a `DROP`. Nearly half of the simulated phones with garbled texts ended by being asked for saved books. It also happens if a garbled part and then the right one are passed with the same time.
10. An unfinished upload of a text that has since been copied to that phone is still asked for.

**Other limits**

11. SPEC.md says that ambiguous fragments stay pending, but in a pile of over 1,024 ways they may not. With two uploads of 12 parts, one beginning `plumless` is joined, though the other's `buckeroo` agrees just as well. And an addition to `plumless` is joined to `buckeroo` if only that is saved. Both need two texts with one checksum.
12. Every book is held whole in memory, and none can be removed. With `STET_MEMORY` at 256 MB, 1,680 copies of a 99 KB book filled the server, and another phone's `TEXT` then got `ERR down`. One phone's quota allows about 1 GB.

## 2027-01-08, at 9198ac1
I looked where the review above didn't, and found two more bugs. Both are smaller than its two, and no book's text was lost or changed. The code is the same as it was then, so its bugs and gaps are still open. The numbers and the conventions for cases carry on from it.

All of this was tried on the built server:
- Data written by four earlier releases, singly and one after another, and then going back. Every book came through, and a release that couldn't keep all of the data refused to start.
- Writes that fail and then work again, and a data folder that's moved, removed or replaced while in use. Each got `ERR down`. A `DROP` cut off before its time dropped nothing.
- Over 5,000 piles of additions whose parts came in scraps, with their bases in any order.
- Nearly 500 phones with up to 22 uploads of up to 25 parts under one reference, with times in whole seconds, and mostly with every text passed a second time. Once the network was good, answering `ASK` always brought the requests to an end.
- About 60,000 texts with empty pieces, tied times and equal checksums, among `DROP`, `COPY` and kills. Nothing panicked, and a `TEXT` that was rejected or passed twice running changed no listing.
- The time taken by long backups that differ in different places, and times from the years 0 and 9999 in one pile.

### Bugs
**3. An addition that's listed as `waiting` isn't always joined when its base comes, and the phone is asked to send all of it again.** This is rare: it took a large pile in many scraps, and showed in one of those 5,000.
- *Input:* Five additions, a to e, have reference 7 and seven parts. The pieces of a are `"a1 "` to `"a7 "`, and its base is `"A. "`, so its texts run from `"070107a1 "` to `"+070707a7 be701701c969d824"`. The others are alike, with their own letters. These parts come, one group a day from the 1st to the 18th, with part n sent 5 × (n − 1) seconds after 10:00:00Z:

      e1 e2 | d2 | c4 | b1 | d4 | a4 a6 | a7 | b3 | e5 | e3 | e7 | c1 c5 | b2 | a2 a3 | d1 | a1 a5 | b4 b5 b6 b7 | e4 e6

  `PENDING` now lists a, b and e as `waiting`. On the 19th comes a's base, `"010101A. be701701"`.
- *Right:* `OK joined 1 2`, and `RECEIPT` lists `"!c969d824"`. By NOTES.md, an addition whose parts came apart is only `waiting` if they agree with its checksum, and the `TEXT` that saves its base joins it (rule 11). README.md allows that a book may not be found in a large pile, but this one had been. It is joined if b's base or e's comes first.
- *Got:* `OK joined 1`. The addition becomes `ambiguous`, `ASK` wants all seven parts, and `RECEIPT` names the base. A `COPY` of the base does the same. A repeat from the phone does join it, but after a lost SIM there may be none.

**4. Repeats of long backups that differ near their beginning take minutes.** That's a book with its running totals at the top.
- *Input:* Six uploads of 170 parts come under reference 7, one a day from the 4th, with five seconds between texts. In upload k, piece i is `"Week k page i. "` for parts 1 to 4 and 170, and otherwise `"Page i. "`, filled to 140 letters with `x`. But piece 85 is just `"Kɔkɔ 8. "`, and comes garbled as `"K?k? 8. "`. `ASK` wants every part. All six come again in the same way on the 10th and the 11th, and the gateway passes each day's 1,020 texts one after another.
- *Right:* Seconds. If the uploads differ in parts 166 to 169 instead of 1 to 4, the two days take 5 s and 11 s.
- *Got:* 88 s and 153 s. Meanwhile another phone's `TEXT`, on another connection, typically took 35 ms and then 93 ms, against 3 ms and 8 ms. Just two such uploads, which differ in their first ten parts, took 46 s for their sixth round of 340 texts. The answers were right, and no one text took half a second, so this matters when a gateway has a backlog.

### For the owner to decide
Each of these was seen, and all but the last follow README.md or NOTES.md.

**More ways for `RECEIPT` to name an old book**

13. Clearing an abandoned upload, as README.md suggests, can make it the newest book, since the phone still repeats it. `"070102Ama "` comes on the 4th, and is dropped. On the 11th come the garbled `"070102K?k? "` and `"0702028. 1b8d7f78"`. On the 12th the phone answers `ASK` for both uploads, and the old one, which ends with `"0702025. ddd3426b"`, is dated the 12th. Without the `DROP`, it's dated the 4th and the receipt is right.
14. Copying books that have one time can reverse them. A late base has the same time as the addition that waited for it. After `COPY old 2 new` and then `COPY old 1 new`, the new phone's receipt names the base, and copying book 2 again doesn't mend it.
15. README.md calls it always safe to pass a `COPY` again, but that takes the original's time as it is by then. Book 1 is copied, the new phone adds to it on the 11th, and the old phone sends an empty addition to it on the 12th. The same `COPY` again puts the new phone's receipt back to the copy.
16. Data from the first release can do it too. It joined 20 uploads of `"week n"` and `"."` under reference 7. After an upgrade, a repeat of the first gets `OK joined 1`, and week 1 becomes the newest book.

**A book can't be sent back or added to**

17. README.md has a circle copy just its newest book. If that has 50,000 letters, `SEND new 1` gets `ERR unsendable`, and the new number has no earlier book to restore in steps from. Copying those afterwards can lead to 14. A step is also refused if its addition began with a tone mark and the whole book is too long, which can leave only `BOOK`.
18. Once a book has 100,000 bytes, which is about four years at the ticket's rate, the circle's backups stop. Each week's addition gets `OK pending`, the receipt stays the same, and only `PENDING` says `oversize`. Nothing tells the phone.
19. An addition that came in one go with its base's checksum garbled, as in `"+030101Yaw 2.ddd3426c30a265be"`, is `waiting` for good and isn't asked for, though its base is saved.
20. If memory runs out during a change, the connection closes with no reply, where README.md says `ERR down`. It took `STET_MEMORY` at 256 MB, and a base of 38,000 bytes with 9,000 additions waiting. No book was saved, and the server carried on.
