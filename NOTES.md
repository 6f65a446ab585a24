# Notes

## Open questions
None.

## Rules that must always hold
1. My message arrives with its exact contents, sharing and cycles. A parcel's messages arrive at most once, as they were when I posted them, whatever any heap has done since.
2. No heap or parcel points into another, so nothing that one worker does can change what another sees.
3. After a send, a post, a receipt or a collection, all that my variables reach has the same contents, sharing and cycles, even if it was moved. A page changes owner only once I reach nothing on it.
4. A send or a parcel is refused only if none of its ways fits, not even a packed copy. The heaps and the parcel then stay as they were. A post is never refused.
5. The counts say exactly what was copied, moved and handed over. If the receiver has room for the pages, little of a fresh result is copied, even if I made and kept small objects along the way.
6. A heap never holds more pages than its capacity. A send or a post needs no free page of mine, and never leaves me with more in use than I had.
7. Once I've released variables or given up pages, they don't go on slowing my sends, posts, receipts and collections.
8. A post leaves me just as a send of the same objects to an empty heap with ample room would. Its parcel takes little more memory than its pages.
9. Taking a parcel's pages costs time for the pages and not for the objects on them, except where README.md says.

## Other rules
- A parcel that's been received holds no pages, and still tells me its post's counts and how many Refs were posted.
- A packed copy places a parcel's objects in the order that they lie on its pages, as a send's does. With objects of mixed sizes, that order can affect how many pages they need.
