# handover
Sends linked data from one worker's heap to another's, by handing over the pages that the sender no longer needs and copying only the rest. The receiver gets an independent graph with the same contents, sharing and cycles. A worker can also post its results as a parcel, for a heap to receive later.

Add the package with `stet add PATH/TO/THIS/FOLDER local/handover`, and then:

```stet
import local/handover { Heap }

fn main() {
  var worker = Heap.new(id: 1, capacity: 1000), coordinator = Heap.new(id: 2, capacity: 1000)

  // The worker goes on using this object, so it keeps it in a variable.
  settings = worker.keep(worker.allocate(links: 0, bytes: 8))

  // This is a list of 100,000 numbers that ends at the settings.
  var list = worker.get(settings)
  for number in 0..100_000 {
    cell = worker.allocate(links: 1, bytes: 4)
    worker.data(cell).store_le32(0, u32(number))
    worker.set_link(cell, 0, list)
    list = cell
  }

  delivery = worker.send(list, edit coordinator)
  Console.print("{coordinator.data(delivery.message).load_le32(0)}")  // 99999
  Console.print("{delivery.bytes_copied} {delivery.bytes_handed_over}")  // 4096 1595920
}
```

A send needs both heaps at once. To go on working while the coordinator is busy, post instead:

```stet
  var parcel = worker.post([list])

  // This can be much later, and the worker may be gone.
  receipt = coordinator.receive(edit parcel)
  Console.print("{coordinator.data(receipt.messages[0]).load_le32(0)}")  // 99999
  Console.print("{receipt.bytes_copied} {receipt.bytes_handed_over}")  // 0 1600016
```

demo/main.stet has workers that post while they run in parallel. Build it with `stet build demo/main.stet -o tmp/demo`, and run `tmp/demo`.

## Using it
| Call | What it does |
|-|-|
| `Heap.new(id, capacity)` | Makes a heap that may hold `capacity` pages of 4,096 bytes. Give each heap an id that no other has had, even one that it replaces. |
| `allocate(links, bytes)` | Makes an object with empty links and zeroed data, and returns a `Ref` to it. |
| `link(object, i)`, `set_link(object, i, target)`, `link_count(object)` | Read and write its links. |
| `data(object)` | Returns its bytes, which you can change in place. |
| `keep(object)` | Returns a `Variable`, which keeps the object and all that it reaches. |
| `get(variable)`, `set(variable, object)`, `release(variable)` | Read, change and end a variable. One that's never released keeps its object for as long as the heap lasts. |
| `send(message, edit receiver)` | Returns the receiver's Ref to the message, with `bytes_copied`, `bytes_moved` and `bytes_handed_over`. |
| `post(messages)` | Returns a `Parcel` of all that a list of Refs reaches. It has the same three counts, `ref_count` and `pages_used()`. |
| `receive(edit parcel)` | Returns `messages`, a Ref for each that was posted and in the same order, with `bytes_copied` and `bytes_handed_over`. |
| `receive_making_room(edit parcel)` | Does the same, but collects first if that's the only way to fit the parcel. The receipt's `has_collected` says whether it did. |
| `collect()` | Frees what no variable reaches, and packs the rest together. Whatever the heap had room for still fits. |
| `pages_used()`, `pages_free()`, `has(object)` | Say how full the heap is, and whether a Ref can be used with it. |

- **Only variables keep objects.** All of a heap's Refs expire when it sends, posts or collects, so `keep` what you'll need afterward, including a message that you've received. Allocating and `receive` expire nothing. If a receipt says `has_collected`, fetch your older objects from their variables again.
- **Release a result before you send or post it.** Whatever a variable still reaches is copied.
- **A heap collects only if you ask.** `allocate`, `send` and `receive` fail with `NoRoom { pages_needed, pages_free }`, and change nothing. Collect the full heap and try again, or for a parcel, call `receive_making_room`. Room is counted in pages, so even a tiny message that's sent can take a whole one until the receiver collects.
- **Release a batch of results, and post them together.** Each release has the next send or post trace all that's still kept, so releasing and sending them one by one takes quadratic time: about 12 s for 20,000 small results.
- **Misuse panics:** an expired Ref, another heap's Ref or variable, a link index that's out of range, a send between heaps with the same id, or receiving a parcel twice. Heaps are told apart only by their ids, which you choose so that heaps can be made in a parallel loop. A heap that reuses an id accepts the old one's Refs and variables.
- **Heaps share nothing,** so workers can use theirs in parallel. A send needs both heaps for as long as it runs, and a post or a receipt needs just one.

An object takes 8 bytes, plus 4 for each link, plus its data, rounded up to a multiple of 8. One that's larger than a page gets whole pages to itself. Addresses have 32 bits, so a heap holds just under 32 GiB at most.

## How a send works
It marks what the sender's variables reach in one color, and what the message reaches in another. A page is *mixed* if both reach something on it. Its two sides are the sizes of the objects that each reaches there, and a shared object counts on both. The send then takes the first of these ways that the receiver has room for.

| A page on which | 1. The smaller side moves | 2. Mixed pages stay | 3. A packed copy |
|-|-|-|-|
| only the message reaches something | changes owner | changes owner | is copied from, and freed |
| both do, and the sender's side is smaller | has the sender's objects moved out, and changes owner | is copied from, and stays | is copied from, and stays |
| both do, and it isn't | is copied from, and stays | is copied from, and stays | is copied from, and stays |
| only the variables do | stays | stays | stays |
| neither does | is freed | is freed | is freed |

Only the message's objects are copied from a page. Objects that are moved out are packed together in the sender, where its next new objects would go, and a shared one ends up in both heaps. That works even if the sender has no free page. The first way is only tried if it copies over 8,192 bytes fewer than the second. If no way fits, `pages_needed` is the least that any that was tried needs.

`bytes_copied` counts every byte that the send copied, for either side, and `bytes_moved` says how many of those were the sender's objects being moved out. `bytes_handed_over` is the size of the message's objects on the pages that changed owner.

A result that was built in one go shares only its first and last pages with other data, so at most two pages of it are copied, along with any older objects that it links to. If you make and keep small objects along the way, such as cache entries, they're moved and the result is still handed over. With a 16-byte entry after every 100 cells of a 16 MB list, a send copies 160 KB.

A link is stored as a distance, and the receiver gives a message's pages numbers that are as far apart as the sender's were. So the only links that have to be rewritten are those to and from objects that are copied or moved. If the pages are too far apart for that, every object's links are rewritten.

## How a parcel works
For the poster, a post is exactly a send to an empty heap with ample room, so it goes the first or second way and is never refused. The parcel holds the pages that that heap would use. The list may repeat a Ref or be empty, and an object that several messages reach is in the parcel once.

A parcel belongs to no heap, and counts against no capacity. It can wait in a list or a queue, pass between threads, and outlive its poster. It can't be copied, its objects can't be read, and dropping it frees them. Any heap may receive it, even the poster, by the first of these ways that it has room for:

1. **The pages change owner.** This needs as many free pages as the parcel holds, and copies nothing. It isn't tried if the objects total 2,048 bytes or less.
2. **A packed copy.** The objects, and none of the garbage on their pages, are copied to where the heap's next new objects would go.

One of the receipt's counts is the size of the objects, and the other is 0. If neither way fits, `pages_needed` is that of the packed copy, which never needs more than the other. You then still have the parcel, and can offer it again or to another heap.

`receive_making_room` is an ordinary receipt if either way fits, even if a collection would have saved a packed copy. Otherwise the heap collects, and takes the parcel by the first way that then fits. The receipt's Refs are current, and its counts leave out what the collection moved.

It works out beforehand how much room the collection would leave. **If that wouldn't be enough, it doesn't collect,** and fails with the same `NoRoom` as `receive`. Your Refs are then still current, and you still have the parcel. Collecting by hand won't help, so release something or offer it to another heap.

## Time and memory
A send traces the message, and looks at each of the sender's variables, and at the marks of each page that it holds. So **even a tiny send or post takes time for each page that you hold:** nearly 4 ms beside 960 MB.

What the variables reach is traced at the first send, and its marks are then kept. **A cache can grow at the front without being traced again:** link each new entry to what a variable holds, and `set` the variable to the newest. Only the new entries are then traced. All of the marks are made again after a collection, after `set_link` on an object that was kept at the last send, or after a variable lets go of its object in any other way. Changing an object's data doesn't affect them, and they follow objects that are moved.

A send that moves any of the sender's objects also has to find the kept objects that link to them. It reads their links, which takes about 4 ms for a million objects, and remembers what it found. So the first such send reads all that's kept, as does the first after the marks are made again. A later one reads only what's been kept or moved since, and what's on or links to the page that was being filled.

A post costs the same as a send. Taking a parcel's pages costs about 12 ns for each, and a little for each Ref, without reading any object. **A receipt does take time for the objects in these cases:**
- It makes a packed copy, or is refused. A refusal costs about as much as the post did, so compare `pages_free()` with the parcel's `pages_used()` before you offer a large one over and over.
- It has to make room, and only the gaps that a packed copy would leave keep the parcel from fitting as the heap is. Finding that out costs a refusal. A parcel whose objects total more than the heap's free bytes is spared it.
- The heap can't give the pages numbers that are as far apart as they are in the parcel, so it traces the objects and rewrites their links. That's when a short search finds no long enough run of vacant numbers, and new ones would leave it with over four numbers for each page. So it only happens to a heap that holds pages scattered among many more that it gave up. It also happens if the heap has no 32-bit addresses left for new numbers, which takes one that has held over 8 GiB.

**A heap that holds pages scattered among those that it gave up** can have its sends and posts slowed too, to about three times as long, and a collection cures both. One that's empty, or holds just the pages that it made first, is as quick as a new one, whatever it gave up and in whatever order.

**A coordinator that keeps notes while it passes results on can come to be such a heap.** So long as it only passes on or drops what it's given, it puts its notes together in its lowest holes. A receipt that takes time for the objects is then rare, and it needn't collect. But when it sends or posts two pages or more, and made one of them itself, it stops doing that for the next 16 times that it gives up pages that it was given. So if it does that often, its notes scatter, and **most of its receipts can take three times as long as their posts.** If it does so only now and then, what it builds may start in a small hole, which slows the send or post of that. Building such messages in another heap avoids both.

If there's room, `receive_making_room` costs the same as `receive`. Making room takes about a third longer than `collect()`, since it first traces what's kept to see whether a collection would be enough. It uses the marks that a send keeps, so a heap that refuses has those until it next collects. Each such refusal reads the size of every kept object, and may trace the parcel up to three times.

**A heap that's nearly full of what it keeps collects over and over to make room,** and each collection takes time for all that it keeps. If many receipts say `has_collected`, give it more capacity.

A parcel's own memory is about 4% more than its pages, or over 10% more for a parcel of one page, and 4 bytes for each Ref, however large its poster is. But **a parcel that's picked from among garbage can stop the freed memory from going back to the system.** With one of 128 MB, a process still held 1 GB after 30 s.

A sender's marks take about 6% of the most that it has held, outside its capacity, or 10% once it has changed a variable and had objects moved. They take up to twice that if it receives messages too, and four times if it receives parcels. A collection needs about 4% while it runs, and a call takes 4 more bytes for each object that it copies, or 8 for one that it moves. A heap that has allocated also holds the memory for its next page. Variables take about 24 bytes each, for the most that it has had at once.

bench/load.stet has four workers send 48 million objects, or 2.2 GB, to a coordinator. On one virtual machine it takes 2.1 s and 335 MiB. Of that, 0.3 s is sending, 0.15 s is collecting, and the rest is building and reading the results. bench/main.stet times messages of 10 million objects:

| Message | Handed over | Kept, and so copied | Posted | Received |
|-|-:|-:|-:|-:|
| A list, 160 MB | 0.04 s | 0.20 s | 0.04 s | 0.0005 s |
| A binary tree, 240 MB | 0.04 s | 0.22 s | 0.04 s | 0.0003 s |
| A random graph, 240 MB | 0.60 s | 2.6 s | 0.57 s | 0.0003 s |

bench/unusual.stet times tiny messages, scattered ones, ones with kept objects among them, and kept data that changes before every send.

## What's proved, and what's tested
**Proved,** of the code that runs, for any sequence of calls. The claims are in handover.stet and src/proofs/heap.stet, and src/reach.stet, src/plan.stet and src/cargo.stet define their terms.

Your data:
- A message arrives with its exact contents, sharing and cycles, in objects that are new to the receiver. A parcel's messages arrive in the order posted, and as they were then.
- A send or a `receive` leaves what the receiver had unchanged, and its Refs current.
- What your variables reach has the same contents, sharing and cycles after a send, a post or a collection, even if it was moved.
- Every link that you can follow from a current Ref or a variable stays in that heap. None that can be followed from a parcel's messages leads out of the parcel.
- A new object is empty, and a link or data reads back as it was written. Writing one, or allocating, changes no other object.

Room:
- A heap never holds more pages than its capacity, and no call runs out of pages or addresses partway.
- An allocation is refused just if it needs more pages than are free. It never panics.
- A send or a `receive` goes the first way that's tried and fits, and takes exactly the pages that that way needs. It's refused just if none fits, and `pages_needed` is then the least that any of them needs.
- A receiver never refuses if it has as many free pages as the sender has in use, or as the parcel holds.
- A post is never refused. The parcel's pages, its counts and what it leaves you are those of a send to an empty heap with ample room.
- A send or a post leaves you just the pages that your variables reach something on. A collection leaves just the pages that it takes to pack what they reach, in order, with the page that was being filled last. None of them leaves more in use than you had.
- New objects, a message or a parcel that a heap has room for still fit after it collects.
- A refusal changes no object, page, variable, Ref or parcel.

Counts:
- A send's `bytes_moved` is exactly the size of your objects on the pages that the receiver gets, and `bytes_copied` is that plus the size of the message's objects on other pages. Copied, less moved, plus handed over, is the message's size.
- If the receiver has as many free pages as you have in use, `bytes_copied` is at most 8,192 more than the size of all that your variables reach, however that's mixed with the message.
- A receipt counts the size of the parcel's objects as handed over if the pages changed owner, and otherwise as copied. Its other count is 0.

Making room:
- `receive_making_room` collects just if the parcel doesn't fit now, and would after a collection. Its receipt says whether it did.
- If it collects, the outcome is exactly that of `collect()` and then `receive`. If it doesn't, the outcome is that of `receive` alone, whether that's a receipt or a refusal.
- A heap with no variables always makes room for a parcel whose pages are within its capacity.

**Where the proofs stop:**
- They assume that no Ref or variable is used with another heap that has the same id. Nothing catches that, and it can read, overwrite or free the wrong object.
- They're about calls that return. Apart from allocating, no call is proved to end, or never to panic. Running out of the machine's memory isn't covered.
- The pages that a call needs depend on the room that earlier calls left on the page that's being filled. That they waste none of it is only tested, so the proofs alone would let a heap fill up too soon.
- `data` lends its bytes, and so can't have claims. Those are on functions in src/proofs/heap.stet that read them all and overwrite them all through it.

**Checked on every call:** the misuses above panic, and a test tries each one with each call. That's what stops an expired Ref from being used, and a parcel from arriving twice. A receipt that rewrites no links checks that each page got the number that was meant for it. The compiler also ensures that a page or a parcel has one owner.

**Only tested:**
- Sends, posts, receipts and collections finish without a panic. Random runs of several workers are compared with a plain deep copy (tests/model.tests), test/large.stet sends messages of two million objects, and test/parcels.stet has four threads post ten million each.
- From one call to the next, a page goes on being filled until an object doesn't fit on it. The objects that a send or a post moves are packed in the same way (tests/paging.tests).
- At most two pages of a result that was built in one go are copied, if the receiver has room for its pages.
- Handing a page over doesn't copy its bytes (test/large.stet).
- What your variables reach isn't traced again except as described above, and a growing cache's older entries aren't read. With 20 new entries for each, 10,000 results take under four times as long as with none (test/cache.stet).
- Links among the pages that change owner aren't rewritten, so taking a large list's pages takes under a tenth of the time of posting it. That's under half if the heap first has to free a list of the same size (test/parcels.stet).
- Sends, posts, receipts and collections aren't slowed by the variables or pages that a heap used to have (test/small_calls_after_a_past.stet and test/large_calls_after_a_past.stet), unless it holds pages scattered among those that it gave up.
- A coordinator that keeps a note on each result that it passes on rewrites the links of hardly any. slow/notes.stet times its receipts, which take about 1% as long as the posts, and has to be run by hand.

Other times, and memory, are only measured. A program that imports the package proves some of these claims again, which adds about 40 s to its first `stet prove`.
