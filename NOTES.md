# Notes

## Open questions
- **Which survivors are "moved out" of a mixed page?** SPEC.md could mean the message's objects or the sender's. Here it's the message's: they're copied to the receiver and counted as bytes copied, and the page stays with the sender. So a send never moves an object that the sender keeps. The cost is that a fresh result isn't always cheap: if a worker keeps one 16-byte log entry for every 200 cells while it builds a 16 MB list, all 16 MB are copied. Moving the sender's objects would copy 80 KB, but would need room in the sender.
- **Should the package tell heaps apart by itself?** Here the caller chooses the ids. If a restarted worker's new heap has its old id, an old Ref or Variable silently reads, overwrites or frees some other object. A random id would catch that, but `Heap.new` would then use a port, and couldn't be called in a parallel loop.
- **Is it all right that sending kept results one by one takes quadratic time?** Here each send after a release traces all that's still kept, as SPEC.md describes. That's 3 s for 10,000 small results, and 12 s for 20,000. Avoiding it would take a call that sends several messages at once, or copying more than rule 5 allows.

## Rules that must always hold
1. My message arrives with its exact contents, sharing and cycles.
2. After a send, neither heap points into the other, so nothing that one worker does can change what the other sees.
3. Whatever my variables reach is still there, unchanged, after a send or a collection. A page changes owner only if I reach nothing on it.
4. A send is refused only if none of its ways fits, not even a packed copy. Both heaps then stay as they were.
5. If the receiver has room for the pages, only the message's objects on pages that I still use are copied, and the count says exactly how many bytes that was. It's tiny for a result that I've just built in one go.
6. A heap never holds more pages than its capacity.
7. Once I've released variables or given up pages, they don't go on slowing my sends and collections.
