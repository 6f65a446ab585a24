# Reviews

## 2027-01-09, at 28e6922
I found no wrong answer, lost data or panic in correct use, and one bug of speed.

### Bug: an empty heap goes on being slowed by pages that it gave up
**Input.** In a new heap with ample room:
1. Make 100,000 objects with no links and 4,088 bytes of data, so that each fills a page, and keep every second one.
2. Post the ones that aren't kept. Then release the others, and post them. The heap now has no pages and no variables.
3. 1,000 times over, have it receive a parcel of a list of 100,000 cells, post that list on, and then build another and send it to a new heap.

**The right answer.** Step 3 takes as long as it does in a new heap. NOTES.md's rule 7 says that pages that I've given up don't go on slowing my sends, posts and receipts, and rule 9 that a receipt takes no time for the objects. README.md excuses only receipts, in a heap "whose vacant numbers are scattered", and here every number is vacant.

**What it did.** Every call stayed slow for all 1,000 rounds, and each receipt took three times as long as the worker's post had. These are the best times of a round, in the built program:

| The heap | Receipt | Post | Send |
|-|-:|-:|-:|
| A new one | 0.004 ms | 0.54 ms | 0.54 ms |
| After steps 1 and 2 | 1.55 ms | 1.54 ms | 1.53 ms |
| The same, but keeping the second half in step 1 | 0.005 ms | 0.54 ms | 0.54 ms |
| After steps 1 and 2, and `collect()` | 0.003 ms | 0.54 ms | 0.54 ms |

It's the same with 2,000 objects and lists of 5,000 cells. A heap that never fills has no reason to collect, and `receive_making_room` won't do it either.

### For the owner to decide
Each of these follows the rules as they're written. I saw each happen.
- **A heap that's nearly full of what it keeps collects over and over.** One that keeps 10 million cells and has 2 free pages was asked to make room for 100 lists of 200 cells. It collected 49 times, and took 19 s to receive 320 KB. Only `has_collected` hints that it needs more capacity.
- **A refusal to make room overstates what's lacking** (NOTES.md's open question). A heap of 100 pages, with one kept cell and otherwise garbage, refuses a parcel of 100 full pages with "needs room for 100 pages, and has 0 free". Releasing that one cell lets it in.
- **A collection can leave less room than it found.** In a heap of 2 pages, keep a 16-byte object, and then be sent a 4,096-byte one and keep that. Another 16-byte object fits before `collect()`, and is refused after it.
- **Two limits that you've already accepted still stand.** When a heap reused an id, the old heap's variable silently overwrote one of the new heap's objects. Releasing and posting 20,000 kept results one by one took 5.4 s.

### What else I tried
- About 9,000 random runs of 300 steps, through the public calls alone, with three heaps of 0 to 199 pages. They had empty objects, ones around half a page and a whole page, shared objects and cycles, and made some 25,000 collections for room and 69,000 refusals of parcels. Contents, sharing, sizes and Refs were always right, and collecting by hand never helped after a refusal to make room.
- The limits: a heap of the full 8,388,606 pages, in eight mostly untouched objects, was posted, received by making room, collected and sent back. A heap of 9 GB went on receiving correctly after it had run out of page numbers.
- 400,000 one-page parcels, notes and sends into one heap take linear time. Four parallel workers posting 36,000 parcels to a coordinator that makes room stayed at 111 MB.
- README.md's list, posted from an importing project, under `stet run`, and that project's `stet test` and `stet prove`.
- Two of README.md's measurements were a little low here. One-page parcels took 11% to 15% more memory than their pages, and not 7%. Making room took 15% to 60% longer than doing it by hand, and not a third.
- The claims: in a scratch copy, I had each new object waste the rest of its page. All 451 claims were still proved, though 57 tests failed. So what "fits" is only partly proved.

## 2027-01-09, at 1e4ab92
I found no wrong answer, lost data or panic in correct use, and two bugs of speed. Both resemble the one above, but here the heap gives up all of its pages in one post. It only takes a worker that throws away a buffer while it builds a result.

Below, heaps have ample room, a cell has one link and 4 bytes of data, and a buffer is an object with no links and 5,000 bytes that nothing refers to. Times are the best of 1,000 rounds, in a program that imports the package, and are the same in its release.

### Bug 1: after passing one large parcel on, an empty coordinator's receipts take time for the objects
**Input.**
1. A worker builds a list of 1,000,000 cells, making a buffer after every 10,000, and posts it.
2. A new coordinator receives it and posts it on. The coordinator now has no pages and no variables.
3. 1,000 times over, the worker posts a plain list of 20,000 cells, and the coordinator receives it and posts it on.

**The right answer.** The receipts in step 3 are as quick as a new heap's, by NOTES.md's rules 7 and 9. README.md excuses a heap whose vacant numbers are scattered, or that gave up its pages in a scattered order. This one has only vacant numbers, and gave up its pages together.

**What it did.** Every receipt took nearly three times as long as the worker's post.

| The coordinator | Worker's post | Receipt |
|-|-:|-:|
| A new one | 0.07 ms | 0.001 ms or less |
| After steps 1 and 2 | 0.07 ms | 0.19 ms |
| The same, but with no buffers in step 1 | 0.07 ms | 0.001 ms or less |

With a buffer after every 1,000 cells it's just as slow, and `collect()` cures it.

### Bug 2: a send is slowed by pages that its receiver once gave up, even in order
**Input.**
1. A new heap builds a plain list of 1,000,000 cells and posts it, so that it's empty again.
2. 1,000 times over, a new worker builds a list of 100,000 cells, making one buffer halfway, and sends it to that heap, which posts it on.

**The right answer.** The sends are as quick as those to a new heap, by rule 7. README.md says that sends aren't slowed by the pages that a heap used to have, unless it gave them up in a scattered order, and that every link is rewritten only if the message's pages are too far apart. Neither is so here, and the sender is new.

**What it did.** Every send took 2.7 times as long.

| The receiver | Send | Send of a list with no buffer |
|-|-:|-:|
| A new one | 0.36 ms | 0.35 ms |
| After step 1 | 0.98 ms | 0.36 ms |
| After step 1, and `collect()` | 0.36 ms | 0.36 ms |

The earlier list need be no larger than the message. With 10 million cells in each, a send takes 110 ms and not 43 ms. Posting the message and receiving the parcel, in place of sending it, isn't slowed.

### For the owner to decide
I saw each happen. README.md gives the reasons for the last two, but not what they add up to.
- **A parcel that's picked from among garbage can tie up several times its memory.** A worker makes 250,000 objects that each fill a page, writes to them, posts every eighth, and is dropped. The parcel has 128 MB of pages, yet the process still held 385 MB after 30 s, against 145 MB if it posts the first eighth. Making a 1 GB List straight after the post took it to 2.1 GB, against 1.2 GB. A heap's new pages do reuse that memory. Rule 8 and README.md's 7% suggest less.
- **A worker that adds to a cache while it builds each result takes quadratic time.** Each result has 2,000 cells, and after every 100 a variable is `set` to a new entry that links to the last. Building, posting and receiving 2,500 results took 0.5 s, 5,000 took 1.9 s, and 10,000 took 6.9 s. Nothing is released, so README.md's advice about batches doesn't warn of it.
- **A tiny post costs time for all of the poster's pages.** Posting one cell takes under 0.001 ms from an empty heap, 0.4 ms beside 160 MB that's kept and never changes, and 3 ms beside 960 MB. At that rate, a large coordinator would take five minutes to hand out 100,000 tasks one by one.

### What else I tried
- About 730 random runs of some 7,500 steps each, against a deep copy, with three heaps of 60 to 100,000 pages. Most never collected, and they built whole results with kept entries among them. That made some 1.7 million sends and posts, of which 460,000 moved the sender's objects, and 770,000 receipts. Contents, sharing, sizes and the zeroing of new objects were always right, in development, ordinary and release builds.
- `stet release` from an importing project. In that build, expired Refs, link indexes of -1 and 2^32, a write past an object's data and a second receipt all panic. The compiler refuses a read of `data` that's held across a change to the heap. A Ref works as a key of a Map or a Set.
- An object with over 2^30 links, whose last ones lead to itself and to a kept object, was sent and then collected correctly. The largest object that can be asked for is refused with the right count.
- The package's tests pass as JavaScript, and so do those that can run as Wasm.
- Memory: parcels of objects of 1 to 513 pages take at most 4% more than their pages, and give back over 90% of it when they're dropped. A coordinator of 105 MB that made room for objects of 99 sizes in turn stayed at 111 MB.
