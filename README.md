# handover
This package is for programs whose workers each have their own heap of linked objects, and pass one another large results such as lists, trees and graphs. Copying such a result is wasteful when the worker will never use it again. So the package finds the pages of memory that the worker no longer needs, hands those over as they are, and copies only the rest. The receiver gets an independent graph with the same contents, sharing and cycles.

To add the package to your project, run `stet add PATH/TO/THIS/FOLDER local/handover`. Each example below is a whole program.

## Sending a result
An object has some links to other objects, and some bytes of data. A worker builds its result from objects, and keeps anything that it will need later in a variable. It then sends the result's first object, and all that this reaches goes with it.

```stet
import local/handover { Heap }

fn main() {
  var worker = Heap.new(id: 1, capacity: 1000), coordinator = Heap.new(id: 2, capacity: 1000)

  // The worker goes on using this object, so it keeps it in a variable.
  settings = worker.keep(worker.allocate(links: 0, bytes: 8))

  // This is a list of 100,000 numbers that ends at the settings.
  var list = worker.get(settings)
  for number in 0..100_000 {
    cell = worker.allocate(links: 1, bytes: 4)
    worker.data(cell).store_le32(0, u32(number))
    worker.set_link(cell, 0, list)
    list = cell
  }

  delivery = worker.send(list, edit coordinator)
  Console.print("{coordinator.data(delivery.message).load_le32(0)}")  // 99999
  Console.print("{delivery.bytes_copied} {delivery.bytes_handed_over}")  // 4096 1595920
}
```

Only the page that the settings are on is copied, since the worker still needs that one. The other 390 pages change owner.

## Posting a result
A send needs both heaps at once. If the coordinator may be busy, the worker can post its result instead. That makes a parcel, which any heap can receive later.

```stet
import local/handover { Heap, Parcel, Ref }

// The worker's heap is gone once this returns, but the parcel doesn't need it.
fn work() -> Parcel {
  var worker = Heap.new(id: 1, capacity: 1000), list: Ref? = none
  for number in 0..100_000 {
    cell = worker.allocate(links: 1, bytes: 4)
    worker.data(cell).store_le32(0, u32(number))
    worker.set_link(cell, 0, list)
    list = cell
  }

  worker.post([list else panic("the list isn't empty")])
}

fn main() {
  var parcel = work(), coordinator = Heap.new(id: 2, capacity: 1000)
  receipt = coordinator.receive(edit parcel)
  Console.print("{coordinator.data(receipt.messages[0]).load_le32(0)}")  // 99999
  Console.print("{receipt.bytes_copied} {receipt.bytes_handed_over}")  // 0 1600000
}
```

demo/main.stet has workers that post while they run in parallel. Build it with `stet build demo/main.stet -o tmp/demo`, and run `tmp/demo`.

## The calls
| Call | What it does |
|-|-|
| `Heap.new(id, capacity)` | Makes a heap that may hold `capacity` pages of 4,096 bytes. Give each heap an id that no other has had, even one that it replaces. |
| `allocate(links, bytes)` | Makes an object with empty links and zeroed data, and returns a `Ref` to it. |
| `link(object, i)`, `set_link(object, i, target)`, `link_count(object)` | Read and write its links. |
| `data(object)` | Returns its bytes, which you can change in place. |
| `keep(object)` | Returns a `Variable`, which keeps the object and all that it reaches. |
| `get(variable)`, `set(variable, object)`, `release(variable)` | Read, change and end a variable. One that's never released keeps its object for as long as the heap lasts. |
| `send(message, edit receiver)` | Returns the receiver's Ref to the message, with `bytes_copied`, `bytes_moved` and `bytes_handed_over`. |
| `post(messages)` | Returns a `Parcel` of all that a list of Refs reaches. It has the same three counts, `ref_count` and `pages_used()`. |
| `receive(edit parcel)` | Returns `messages`, a Ref for each that was posted and in the same order, with `bytes_copied` and `bytes_handed_over`. |
| `receive_making_room(edit parcel)` | Does the same, but collects first if that's the only way to fit the parcel. The receipt's `has_collected` says whether it did. |
| `collect()` | Frees what no variable reaches, and packs the rest together. Whatever the heap had room for still fits. |
| `pages_used()`, `pages_free()`, `has(object)` | Say how full the heap is, and whether a Ref can be used with it. |

- **Only variables keep objects.** All of a heap's Refs expire when it sends, posts or collects, so `keep` what you'll need afterward, including a message that you've received. Allocating and `receive` expire nothing. If a receipt says `has_collected`, fetch your older objects from their variables again.
- **Release a result before you send or post it.** Whatever a variable still reaches is copied.
- **A heap collects only if you ask.** `allocate`, `send` and `receive` fail with `NoRoom { pages_needed, pages_free }`, and change nothing. Collect the full heap and try again, or for a parcel, call `receive_making_room`. Room is counted in pages, so even a tiny message that's sent can take a whole one until the receiver collects.
- **Misuse panics:** an expired Ref, another heap's Ref or variable, a link index that's out of range, a send between heaps with the same id, or receiving a parcel twice. Heaps are told apart only by their ids, which you choose so that heaps can be made in a parallel loop. A heap that reuses an id accepts the old one's Refs and variables.
- **Heaps share nothing,** so workers can use theirs in parallel. A send needs both heaps for as long as it runs, and a post or a receipt needs just one.

An object takes 8 bytes, plus 4 for each link, plus its data, rounded up to a multiple of 8. One that's larger than a page gets whole pages to itself. Addresses have 32 bits, so a heap holds just under 32 GiB at most.

## What a send copies
A page that holds only the message and garbage changes owner. One on which your variables reach something stays with you, unless the first way below moves your objects off it. A page that neither reaches is freed. A page is *mixed* if both reach something on it, and a send takes the first of these ways that the receiver has room for:

1. **The smaller side moves.** If your variables reach fewer bytes of a mixed page than the message does, your objects are moved off it, and it changes owner. An object that both reach counts for both, and ends up in both heaps. The other mixed pages go as in the second way. This is only tried if it copies over 8,192 bytes fewer than the second.
2. **Mixed pages stay.** The message's objects on them are copied.
3. **A packed copy.** The whole message is copied, and no page changes owner. You're left with just the pages that your variables reach.

Objects that are moved are packed together where your next new ones would go, which works even if you have no free page. If no way fits, `pages_needed` is the least that any that was tried needs.

`bytes_copied` counts every byte that the send copied, for either side, and `bytes_moved` says how many of those were your objects being moved. `bytes_handed_over` is the size of the message's objects on the pages that changed owner.

A result that was built in one go shares only its first and last pages with other data, so at most two pages of it are copied, along with any older objects that it links to. If you make and keep small objects along the way, such as cache entries, they're moved and the result is still handed over. With a 16-byte entry after every 100 cells of a 16 MB list, a send copies 160 KB.

## What a post and a receipt copy
For the poster, a post is exactly a send to an empty heap with ample room, so it goes the first or second way and is never refused. The parcel holds the pages that that heap would use. The list may repeat a Ref or be empty, and an object that several messages reach is in the parcel once.

A parcel belongs to no heap, and counts against no capacity. It can wait in a list or a queue, pass between threads, and outlive its poster. It can't be copied, its objects can't be read, and dropping it frees them. Any heap may receive it, even the poster, by the first of these ways that it has room for:

1. **The pages change owner.** This needs as many free pages as the parcel holds, and copies nothing. It isn't tried if the objects total 2,048 bytes or less.
2. **A packed copy.** The objects, and none of the garbage on their pages, are copied to where the heap's next new objects would go.

One of the receipt's counts is the size of the objects, and the other is 0. If neither way fits, `pages_needed` is that of the packed copy, which never needs more than the other. You then still have the parcel, and can offer it again or to another heap.

`receive_making_room` is an ordinary receipt if either way fits, even if a collection would have saved a packed copy. Otherwise the heap collects, and takes the parcel by the first way that then fits. The receipt's Refs are current, and its counts leave out what the collection moved.

It works out beforehand how much room the collection would leave. **If that wouldn't be enough, it doesn't collect,** and fails with the same `NoRoom` as `receive`. Your Refs are then still current, and you still have the parcel. Collecting by hand won't help, so release something or offer it to another heap.

## Time and memory
### What each call usually costs
- **A send or a post** reads each of the message's objects once. It also takes a little time for each of your variables, and for each page that you hold. The first one reads all that you keep as well, and later ones read only what you've added.
- **A receipt** takes about 12 ns for each page, and a little for each Ref. It reads no objects.
- **A collection** takes time for all that you keep.
- **`receive_making_room`** costs the same as `receive` if there's room. If it has to make room, it takes about a third longer than `collect()`.

bench/main.stet gave these times on one virtual machine, for messages of 10 million objects:

| Message | Handed over | Kept, and so copied | Posted | Received |
|-|-:|-:|-:|-:|
| A list, 160 MB | 0.04 s | 0.20 s | 0.04 s | 0.0005 s |
| A binary tree, 240 MB | 0.04 s | 0.22 s | 0.04 s | 0.0003 s |
| A random graph, 240 MB | 0.60 s | 2.6 s | 0.57 s | 0.0003 s |

In bench/load.stet, four workers send 48 million objects, or 2.2 GB, to a coordinator. That takes 2.1 s and 335 MiB, of which 0.3 s is sending and 0.15 s is collecting. The rest is building and reading the results.

### What makes a send or a post slow
| If you | Then | Instead |
|-|-|-|
| Send tiny messages from a large heap | Each takes time for all of your pages, which is nearly 4 ms beside 960 MB. | Post many together, or build them in a small heap. |
| Release results and send them one by one | Each send reads all that you still keep, so 20,000 small results take about 12 s. | Release a batch, and post it together. |
| Change what you keep between sends | The next send reads all that you keep again. That follows a collection, a `set_link` on an object that was kept at the last send, or a variable letting go of its object in any way but growing at the front. | Grow a cache at the front: link each new entry to what the variable holds, and `set` the variable to it. Changing an object's data is also free, and so is having it moved. |
| Keep objects that you made among a result | The first send that moves any reads the links of all that you keep, at about 4 ms for a million objects. So does the first after any change in the row above. Later ones read only what's been kept or moved since, and what's on or links to the page that was being filled. | Avoid those changes, or make what you keep before or after the result. |
| Spread a result thinly among pages of other things | If its pages are too far apart, the send has to rewrite every link in it. | Build the result in one go. |

### What makes a receipt slow
| If you | Then | Instead |
|-|-|-|
| Offer a parcel to a heap that has no room for its pages | The heap reads every object, to copy it or to refuse. A refusal costs about as much as the post did. A parcel of 2,048 bytes or less is always copied too. | Compare `pages_free()` with the parcel's `pages_used()` before you offer a large one over and over. |
| Make room for a parcel that almost fits | If its objects total no more than the heap's free bytes, but don't fit for the gaps that they'd leave, finding that out costs a refusal. | Collect by hand first, if you know that the heap holds garbage. |
| Try to make room for a parcel that can't fit | Each refusal reads the size of every kept object, and may read the parcel up to three times. | Release something, or offer it to another heap. |
| Make room in a heap that's nearly full of what it keeps | It collects over and over. | If many receipts say `has_collected`, give it more capacity. |
| Receive into a heap that has held over 8 GiB | It can run out of addresses to place the pages together, and then rewrites every link in the parcel. | Collect it, or use several smaller heaps. |

### A scattered heap
If a heap keeps some pages from here and there among many more that it gave up, it may find no place for a result's pages to lie together, and then rewrites every link. Its receipts then take time for the objects, and its sends and posts can take about three times as long. **A collection cures this.** A heap that's empty, or holds just the pages that it made first, is as quick as a new one, whatever it gave up and in whatever order.

**A coordinator that keeps notes while it passes results on can become scattered.** So long as it only passes on or drops what it's given, its notes stay together, a slow receipt is rare, and it needn't collect. But each time that it sends or posts two pages or more, and made one of them itself, it stops keeping its notes together for the next 16 times that it gives up pages that it was given. If it does that often, **most of its receipts can take three times as long as their posts.** If it does so only now and then, the message that it builds may be split up, which slows the send or post of that. To avoid both, build such messages in another heap.

### Memory
A heap's capacity counts only its pages. These come on top:
- **A heap that sends or posts** takes about 6% more than the most that it has held, or 10% once it has changed a variable and had objects moved. That can double if it's sent messages too, and be four times as much if it receives parcels. A heap that has refused to make room takes such memory as well, until it next collects.
- **A heap that has allocated** holds the memory for one more page. Variables take about 24 bytes each, for the most that it has had at once.
- **While it runs,** a collection needs about 4% more. A call also takes 4 bytes for each object that it copies, or 8 for one that it moves.
- **A parcel** takes about 4% more than its pages, or over 10% more if it has just one, and 4 bytes for each Ref, however large its poster is.

**A parcel that's picked from among garbage can stop the freed memory from going back to the system.** With one of 128 MB, a process still held 1 GB after 30 s. New pages do reuse that memory, and a result that's built in one go avoids it.

## What's proved, and what's tested
**The rules in the next four lists are proved** of the code that runs, for any sequence of calls. The claims are in handover.stet and src/proofs/heap.stet, and src/reach.stet, src/plan.stet and src/cargo.stet define their terms.

Your data:
- A message arrives with its exact contents, sharing and cycles, in objects that are new to the receiver. A parcel's messages arrive in the order posted, and as they were then.
- A send or a `receive` leaves what the receiver had unchanged, and its Refs current.
- What your variables reach has the same contents, sharing and cycles after a send, a post or a collection, even if it was moved.
- Every link that you can follow from a current Ref or a variable stays in that heap. None that can be followed from a parcel's messages leads out of the parcel.
- A new object is empty, and a link or data reads back as it was written. Writing one, or allocating, changes no other object.

Room:
- A heap never holds more pages than its capacity, and no call runs out of pages or addresses partway.
- An allocation is refused just if it needs more pages than are free. It never panics.
- A send or a `receive` goes the first way that's tried and fits, and takes exactly the pages that that way needs. It's refused just if none fits, and `pages_needed` is then the least that any of them needs.
- A receiver never refuses if it has as many free pages as the sender has in use, or as the parcel holds.
- A post is never refused. The parcel's pages, its counts and what it leaves you are those of a send to an empty heap with ample room.
- A send or a post leaves you just the pages that your variables reach something on. A collection leaves just the pages that it takes to pack what they reach, in order, with the page that was being filled last. None of them leaves more in use than you had.
- New objects, a message or a parcel that a heap has room for still fit after it collects.
- A refusal changes no object, page, variable, Ref or parcel.

Counts:
- A send's `bytes_moved` is exactly the size of your objects on the pages that the receiver gets, and `bytes_copied` is that plus the size of the message's objects on other pages. Copied, less moved, plus handed over, is the message's size.
- If the receiver has as many free pages as you have in use, `bytes_copied` is at most 8,192 more than the size of all that your variables reach, however that's mixed with the message.
- A receipt counts the size of the parcel's objects as handed over if the pages changed owner, and otherwise as copied. Its other count is 0.

Making room:
- `receive_making_room` collects just if the parcel doesn't fit now, and would after a collection. Its receipt says whether it did.
- If it collects, the outcome is exactly that of `collect()` and then `receive`. If it doesn't, the outcome is that of `receive` alone, whether that's a receipt or a refusal.
- A heap with no variables always makes room for a parcel whose pages are within its capacity.

**Where the proofs stop:**
- They assume that no Ref or variable is used with another heap that has the same id. Nothing catches that, and it can read, overwrite or free the wrong object.
- They're about calls that return. Apart from allocating, no call is proved to end, or never to panic. Running out of the machine's memory isn't covered.
- The pages that a call needs depend on the room that earlier calls left on the page that's being filled. That they waste none of it is only tested, so the proofs alone would let a heap fill up too soon.
- `data` lends its bytes, and so can't have claims. Those are on functions in src/proofs/heap.stet that read them all and overwrite them all through it.

**Checked on every call:** the misuses above panic, and a test tries each one with each call. That's what stops an expired Ref from being used, and a parcel from arriving twice. A receipt that rewrites no links checks that each page went where those links expect it. The compiler also ensures that a page or a parcel has one owner.

**Only tested:**
- Sends, posts, receipts and collections finish without a panic. Random runs of several workers are compared with a plain deep copy (tests/random_sends.tests and tests/random_parcels.tests), test/large.stet sends messages of two million objects, and test/parcels.stet has four threads post ten million each.
- From one call to the next, a page goes on being filled until an object doesn't fit on it. The objects that a send or a post moves are packed in the same way (tests/paging.tests).
- At most two pages of a result that was built in one go are copied, if the receiver has room for its pages.
- Handing a page over doesn't copy its bytes (test/large.stet).
- What your variables reach isn't read again except as described above, and nor are a growing cache's older entries (handover.tests). With 20 new entries for each, 10,000 results take under four times as long as with none (test/cache.stet).
- Links among the pages that change owner aren't rewritten, so taking a large list's pages takes under a tenth of the time of posting it. That's under half if the heap first has to free a list of the same size (test/parcels.stet).
- Sends, posts, receipts and collections aren't slowed by the variables or pages that a heap used to have (test/small_calls_after_a_past.stet and test/large_calls_after_a_past.stet), unless it holds pages scattered among those that it gave up.
- A coordinator that keeps a note on each result that it passes on rewrites the links of hardly any. slow/notes.stet times its receipts, which take about 1% as long as the posts, and has to be run by hand.
- A parcel has no memory set aside for pages that it doesn't hold (handover.tests).

Other times, and other uses of memory, are only measured. A program that imports the package proves some of these claims again, which adds about 40 s to its first `stet prove`.

## Working on the package
Run `stet test --scripts` and `stet prove` after a change. NOTES.md has the rules that must always hold, and each source file begins by saying what it does.

| To see | Read |
|-|-|
| The calls and their claims | handover.stet |
| How objects and pages are stored | src/layout.stet and src/space.stet |
| How a page gets its number, which decides whether links are rewritten | src/numbering.stet |
| How a send or a post works | src/collector.stet and src/choice.stet |
| How a receipt works | src/cargo.stet |
| How a collection works | src/collection.stet |
| How objects are traced, and why what's kept seldom is | src/marks.stet and src/staying.stet |
| Examples, misuses and random runs | tests/ |
| Tests that look inside a heap for its savings | handover.tests |
| Large inputs and timings | The scripts in test/ and slow/, and their helpers in support/ |
| Benchmarks | bench/, where unusual.stet times tiny messages, scattered ones and kept data that changes |
