# Notes

## Open questions about the spec
- **What does the phone send?** SPEC.md gives no format, so the one in README.md is ours. The numbers are in the text itself, and not in a concatenated-SMS header, because the parts of one of those can't be relied on to mix encodings.
- **Whose time is a fragment's?** We take it to be when the network accepted the text from the phone, and not when the gateway passed it on.
- **Who starts a request for repeats, or the return of a book?** We leave both to the gateway, which knows what a text costs and how long it wants to wait for late ones.

## Rules that must always hold
1. Fragments are never joined into a book unless the closing checksum agrees.
2. When the server finds that our fragments could make two different books, they stay pending.
3. A fragment or a book that the server has confirmed is never lost, unless we ask to drop it.
4. A book comes back exactly as we sent it, with no letter changed or split between texts.
5. No outgoing text is over its size limit.
6. We don't pay for more texts than are needed, for a book or for a request for repeats.
7. Only a gateway that has signed in can read or change anything.
