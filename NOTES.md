# Notes

## Rules that must always hold
1. My message arrives with its exact contents, sharing and cycles. A parcel's messages arrive at most once, as they were when I posted them, whatever any heap has done since.
2. No heap or parcel points into another, so nothing that one worker does can change what another sees.
3. After a send, a post, a receipt or a collection, all that my variables reach has the same contents, sharing and cycles, even if it was moved, and however it has grown or changed. A page changes owner only once I reach nothing on it, and a send or a post leaves me just the pages that I reach something on.
4. A send or a parcel is refused only if none of its ways fits, not even a packed copy, and not even after a collection if I asked the heap to make room. The heaps and the parcel then stay as they were, and nothing has been collected. A post is never refused.
5. The counts say exactly what was copied, moved and handed over. If the receiver has room for the pages, little of a fresh result is copied, even if I made and kept small objects along the way.
6. A heap never holds more pages than its capacity. A send or a post needs no free page of mine, and never leaves me with more in use than I had. A collection never leaves me less room than I had.
7. Once I've released variables or given up pages, they don't go on slowing my sends, posts, receipts and collections, and I needn't collect to make that so. The one exception is a heap that holds pages scattered among those that it gave up.
8. A post leaves me just as a send of the same objects to an empty heap with ample room would. Its parcel's own memory is little more than its pages.
9. Taking a parcel's pages costs time for the pages and not for the objects on them, except where README.md says.
10. A heap collects only when I tell it to, or when I ask it to make room for a parcel that fits neither way as it is.
11. A receipt that says it collected leaves the heap just as a collection and then an ordinary receipt would, and its counts are of the parcel's objects alone. One that says it didn't is exactly an ordinary one, and as quick.
12. So long as I only put new entries in front of what a variable holds, a send or a post takes no time for the older entries, beyond its time for each page that I hold, and the one reading of their links that README.md describes.
13. If my coordinator keeps a small note on each result that it passes on, its receipts as a whole stay quick, and it needn't collect. README.md says when that stops being so.

## Other rules
- A parcel that's been received holds no pages, and still tells me its post's counts and how many Refs were posted.
- A packed copy places a parcel's objects in the order that they lie on its pages, as a send's does. With objects of mixed sizes, that order can affect how many pages they need. The same goes for a collection's order.
