# Notes

## Rules that must always hold
1. **Messages.** My message arrives with its exact contents, sharing and cycles. A parcel's messages arrive at most once, as they were when I posted them, whatever any heap has done since.
2. **Independence.** No heap or parcel points into another, so nothing that one worker does can change what another sees.
3. **What I keep.** After a send, a post, a receipt or a collection, all that my variables reach has the same contents, sharing and cycles, even if it was moved, and however it has grown or changed. A page changes owner only once I reach nothing on it, and a send or a post leaves me just the pages that I reach something on.
4. **Posts.** A post is never refused, and leaves me just as a send of the same objects to an empty heap with ample room would. Its parcel's own memory is little more than its pages.
5. **Counts.** The counts say exactly what was copied, moved and handed over, and a receipt's are of the parcel's objects alone. If the receiver has room for the pages, little of a fresh result is copied, even if I made and kept small objects along the way.
6. **Capacity.** A heap never holds more pages than its capacity. A send or a post needs no free page of mine, and never leaves me with more in use than I had. A collection never leaves me less room than I had.
7. **Making room.** A send or a parcel is refused only if none of its ways fits, not even a packed copy, and a refusal leaves the heaps and the parcel as they were. A heap collects only when I tell it to, or when I ask it to make room for a parcel that doesn't fit now and would after a collection. That receipt says that it collected, and is exactly a collection and then an ordinary receipt. Any other is exactly an ordinary one, and as quick.
8. **Staying quick.** I needn't collect to keep a heap quick. Apart from the exceptions in README.md's "Time and memory":
   - Variables that I've released and pages that I've given up don't go on slowing my sends, posts, receipts and collections.
   - Taking a parcel's pages costs time for the pages and not for the objects on them, even if my coordinator keeps a small note on each result that it passes on.
   - So long as I only put new entries in front of what a variable holds, a send or a post takes no time for the older entries.

## Other rules
- A parcel that's been received holds no pages, and still tells me its post's counts and how many Refs were posted.
- A packed copy places a parcel's objects in the order that they lie on its pages, as a send's does. With objects of mixed sizes, that order can affect how many pages they need. The same goes for a collection's order.
