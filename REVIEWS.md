# Reviews

## 2027-01-09, at 28e6922
I found no wrong answer, lost data or panic in correct use, and one bug of speed.

### Bug: an empty heap goes on being slowed by pages that it gave up
**Input.** In a new heap with ample room:
1. Make 100,000 objects with no links and 4,088 bytes of data, so that each fills a page, and keep every second one.
2. Post the ones that aren't kept. Then release the others, and post them. The heap now has no pages and no variables.
3. 1,000 times over, have it receive a parcel of a list of 100,000 cells, post that list on, and then build another and send it to a new heap.

**The right answer.** Step 3 takes as long as it does in a new heap. NOTES.md's rule 7 says that pages that I've given up don't go on slowing my sends, posts and receipts, and rule 9 that a receipt takes no time for the objects. README.md excuses only receipts, in a heap "whose vacant numbers are scattered", and here every number is vacant.

**What it did.** Every call stayed slow for all 1,000 rounds, and each receipt took three times as long as the worker's post had. These are the best times of a round, in the built program:

| The heap | Receipt | Post | Send |
|-|-:|-:|-:|
| A new one | 0.004 ms | 0.54 ms | 0.54 ms |
| After steps 1 and 2 | 1.55 ms | 1.54 ms | 1.53 ms |
| The same, but keeping the second half in step 1 | 0.005 ms | 0.54 ms | 0.54 ms |
| After steps 1 and 2, and `collect()` | 0.003 ms | 0.54 ms | 0.54 ms |

It's the same with 2,000 objects and lists of 5,000 cells. A heap that never fills has no reason to collect, and `receive_making_room` won't do it either.

### For the owner to decide
Each of these follows the rules as they're written. I saw each happen.
- **A heap that's nearly full of what it keeps collects over and over.** One that keeps 10 million cells and has 2 free pages was asked to make room for 100 lists of 200 cells. It collected 49 times, and took 19 s to receive 320 KB. Only `has_collected` hints that it needs more capacity.
- **A refusal to make room overstates what's lacking** (NOTES.md's open question). A heap of 100 pages, with one kept cell and otherwise garbage, refuses a parcel of 100 full pages with "needs room for 100 pages, and has 0 free". Releasing that one cell lets it in.
- **A collection can leave less room than it found.** In a heap of 2 pages, keep a 16-byte object, and then be sent a 4,096-byte one and keep that. Another 16-byte object fits before `collect()`, and is refused after it.
- **Two limits that you've already accepted still stand.** When a heap reused an id, the old heap's variable silently overwrote one of the new heap's objects. Releasing and posting 20,000 kept results one by one took 5.4 s.

### What else I tried
- About 9,000 random runs of 300 steps, through the public calls alone, with three heaps of 0 to 199 pages. They had empty objects, ones around half a page and a whole page, shared objects and cycles, and made some 25,000 collections for room and 69,000 refusals of parcels. Contents, sharing, sizes and Refs were always right, and collecting by hand never helped after a refusal to make room.
- The limits: a heap of the full 8,388,606 pages, in eight mostly untouched objects, was posted, received by making room, collected and sent back. A heap of 9 GB went on receiving correctly after it had run out of page numbers.
- 400,000 one-page parcels, notes and sends into one heap take linear time. Four parallel workers posting 36,000 parcels to a coordinator that makes room stayed at 111 MB.
- README.md's list, posted from an importing project, under `stet run`, and that project's `stet test` and `stet prove`.
- Two of README.md's measurements were a little low here. One-page parcels took 11% to 15% more memory than their pages, and not 7%. Making room took 15% to 60% longer than doing it by hand, and not a third.
- The claims: in a scratch copy, I had each new object waste the rest of its page. All 451 claims were still proved, though 57 tests failed. So what "fits" is only partly proved.
