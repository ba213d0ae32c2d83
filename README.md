# Guest Memory Ledger

A Stet library that tracks each guest-physical page on a host as **backed** by a frame of its own, **ballooned**, or **merged** onto a shared frame. It reports each guest's pages and the host frames in use, charging a shared frame once. A small command replays an event log through it.

| Event | What it does | Refused if |
|-|-|-|
| `guest NAME PAGES` | Adds a guest whose pages, numbered from 0, are all backed | the name is taken |
| `inflate GUEST PAGE` | Moves the page off its frame and into the balloon | it's ballooned already |
| `deflate GUEST PAGE` | Gives a ballooned page a frame of its own | it isn't ballooned |
| `merge GUEST PAGE GUEST PAGE` | Puts both pages on one shared frame. If just one is merged already, the other joins it. Otherwise the second moves to the first's frame | either is ballooned, or they're the same page |
| `write GUEST PAGE` | Gives a merged page a private copy, and leaves a backed one as it is | it's ballooned |

An event on a guest or a page that doesn't exist is refused too. [NOTES.md](NOTES.md) has the finer points.

## The command

`stet release` builds it as out/guest-ledger, from src/guest-ledger. It reads the log that you name, or else standard input, and skips blank lines and those that begin with `#`. After each event it prints the totals of the host and of the guests that the event names, and at the end those of every guest.

```console
$ printf 'guest web 4\nguest db 3\nmerge web 0 db 0\ninflate db 2\nwrite web 0\n' | out/guest-ledger
line 1: guest web 4
  guest web: pages=4 backed=4 ballooned=0 merged=0
  host: pages=4 backed=4 ballooned=0 merged=0 shared_frames=0 frames_in_use=4
line 2: guest db 3
  guest db: pages=3 backed=3 ballooned=0 merged=0
  host: pages=7 backed=7 ballooned=0 merged=0 shared_frames=0 frames_in_use=7
line 3: merge web 0 db 0
  guest web: pages=4 backed=3 ballooned=0 merged=1
  guest db: pages=3 backed=2 ballooned=0 merged=1
  host: pages=7 backed=5 ballooned=0 merged=2 shared_frames=1 frames_in_use=6
line 4: inflate db 2
  guest db: pages=3 backed=1 ballooned=1 merged=1
  host: pages=7 backed=4 ballooned=1 merged=2 shared_frames=1 frames_in_use=5
line 5: write web 0
  guest web: pages=4 backed=4 ballooned=0 merged=0
  host: pages=7 backed=5 ballooned=1 merged=1 shared_frames=1 frames_in_use=6
end of log
  guest web: pages=4 backed=4 ballooned=0 merged=0
  guest db: pages=3 backed=1 ballooned=1 merged=1
  host: pages=7 backed=5 ballooned=1 merged=1 shared_frames=1 frames_in_use=6
```

It stops with exit code 1 at the first line that's malformed or refused, since later totals couldn't be trusted. It exits with 2 for a wrong option, or if it can't read the log or write its output, even the totals before a bad line. If the reader of a pipe stops early, as `head` does, it ends quietly with 141.

## The library

Add it to your project with `stet add DIR memory/ledger`, where DIR is this folder. Callers import [ledger.stet](ledger.stet), which has page_table.stet and frames.stet beneath it. census.stet defines what a visit to every page would find, for the claims. A refused call fails with a `Refusal`. Backed pages aren't stored, so a new guest costs the same memory whatever its size. Each ballooned or merged page takes about 30 to 50 bytes, and a guest keeps room for the most that it has ever had at once.

```stet
import memory/ledger { Ledger, Page }

fn main() {
  var book = Ledger.new()
  book.add_guest("web", 4)
  book.add_guest("db", 3)
  book.merge(Page { guest: "web", number: 0 }, Page { guest: "db", number: 0 })
  book.inflate(Page { guest: "db", number: 2 })

  Console.print("{book.frames_in_use()} frames in use")                // 5
  Console.print("{book.guests["db"].counts.backed} backed page in db")  // 1
}
```

## What's proved

For the library, after any sequence of calls:

- The host frames in use equal the pages backed alone plus the distinct frames that merged pages point at, as a visit to every page of every guest would count them.
- A shared frame's reference count equals the number of pages that such a visit would find pointing at it. A frame is kept exactly as long as some page points at it.
- A new guest has exactly the pages that were asked for, and they're all backed. The ledger lists its guests in the order in which they were added.
- A ballooned page holds no frame. Inflating frees one frame if the page was alone on it, and otherwise none. Deflating takes one.
- No merge, write or balloon event changes any guest's page count. Each guest's backed, ballooned and merged counts are the numbers of its pages in those states, and the host's are their sums.
- After a write, the page is backed. That costs a frame only if other pages stay on its old one.
- After a merge, both pages are on one frame, chosen as in the table. A merge never costs a frame.
- An event changes only the pages that it names, and a refused one changes nothing. It's refused exactly when one of the reasons above applies, or the guests would have more than 2^56 pages in all, and its `Refusal` gives that reason and the guest or page at fault.
- None of `Ledger`'s methods panics, short of running out of memory. The caller's own code still can, if it passes `add_guest` a page count outside 0 to 2^56, or reads `guests[name]` for a name that isn't there. Use `Size.of` and `guests.get` for values from outside.

The proofs stop at the library's calls. They take the caller's word for what happened, such as that two merged pages match, and they rely on the claims of Stet's own maps. None of these rules is left to a check at run time.

## What's only tested

- **All of the command:** reading the log, passing its events to the ledger, and what it prints. On random logs, its whole output and its exit code are compared with those of a model that keeps no counts. The library is compared with that model too, with up to four guests that arrive at any point, and as many as five shared frames at once.
- **Each exit code.** test/streams.sh tries the built program on a full disk, a closed pipe and a log that can't be read.
- **The wording of refusals,** and that a freed frame's id is never given to another.
- **Use from another project.** test/package.sh adds the library to one, runs the example above, and checks that a caller can't edit the counts or the frames.
- **Size.** test/run.sh replays 70,000 events on two guests of 1 TiB each, and checks the totals. It doesn't measure time or memory.
