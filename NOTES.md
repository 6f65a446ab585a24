# Notes

## Open questions
- **Which survivors are "moved out" of a mixed page?** SPEC.md could mean the message's objects or the sender's. Here it's the message's: they're copied to the receiver and counted as bytes copied, and the page stays with the sender. So a send never moves an object that the sender keeps.
- **Should a receiver that has no room for the pages get a packed copy instead?** Here it doesn't. A page with one small message object on it changes owner like any other, and takes a whole page of the receiver's room until the receiver collects.

## Rules that must always hold
1. My message arrives with its exact contents, sharing and cycles.
2. After a send, neither heap points into the other, so nothing that one worker does can change what the other sees.
3. Whatever my variables reach is still there, unchanged, after a send or a collection. A page changes owner only if I reach nothing on it.
4. If the receiver lacks room, both heaps stay as they were. If it has room, the send succeeds.
5. Only the message's objects on pages that I still use are copied, and the count says exactly how many bytes that was. It's tiny for a result that I've just built.
6. A heap never holds more pages than its capacity.
