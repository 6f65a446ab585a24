# Notes

## Open questions
None.

## Rules that must always hold
1. My message arrives with its exact contents, sharing and cycles.
2. After a send, neither heap points into the other, so nothing that one worker does can change what the other sees.
3. After a send or a collection, all that my variables reach has the same contents, sharing and cycles, even if it was moved. A page changes owner only once I reach nothing on it.
4. A send is refused only if none of its ways fits, not even a packed copy. Both heaps then stay as they were.
5. The counts say exactly what was copied, moved and handed over. If the receiver has room for the pages, little of a fresh result is copied, even if I made and kept small objects along the way.
6. A heap never holds more pages than its capacity. A send needs no free page of mine, and never leaves me with more in use than I had.
7. Once I've released variables or given up pages, they don't go on slowing my sends and collections.
