# Notes

## Rules that must always hold
1. A group's members together are never sent more than the group's allowance.
2. Callers are never grouped merely because both have steady delays.
3. A constant difference between callers' clocks changes nothing.
4. Regrouping never loses track of a block that hasn't been acknowledged.
5. Nobody is left with a damaged or partial file. A file is saved only once it has been checked, and a
   run of `sync` exits 0 only if every listed file is in DIR, whole and checked.
6. Nobody can have the server flood someone else, or read a file outside the served folder.
7. Our own downloads don't keep a shop's line flooded, whichever groups they're in. Once they've
   settled, it drops under 3% and is at least 80% used. A line that was in use is 80% used again within
   ten seconds of the end of any cut of up to three seconds.

   That's promised of these lines:

   | Line | Blocks a second that it has to carry for each download | What else it needs |
   |-|-|-|
   | Ordinary | 2 | |
   | Jittery | 2 | It has up to 40 ms of jitter, and keeps its blocks in order. |
   | With CoDel | 20 | It carries 400 kbit/s. |
   | Policed | 30 | It lets a burst of 50 ms through. |

   A policer's budget may be topped up continuously, or at any interval from 50 ms to a second. A line
   that's policed at intervals carries the whole blocks that each budget covers.

   The exceptions are these, and rule 8 comes first on all of them:
   - It isn't promised for downloads that end within about five seconds.
   - It isn't promised on a crowded line whose queue holds under 100 ms, five blocks or fewer, or more
     than a second.
   - A line with more jitter, or with blocks that overtake each other, may be less used.
   - Where cuts that come under five seconds apart can't be told from a policer that's topped up at
     intervals, the line may be taken for policed.
   - A cut in a download's first second may cost what LIMITS.md says.
8. No download is starved: each goes on, and ends with its checked file.
9. What each download is sent follows what really reaches its caller, whatever that caller says, even
   about what it already has. So a block counts as delivered only once, and only if its caller received
   it, short of a guess that's too unlikely to matter. This limits each download, and not the total for
   a caller that starts many.
10. No file is offered within five seconds of its last change, before or after, by the server's clock.
11. Whatever the server says, a run of `sync` changes nothing outside DIR, and nothing inside but the
    listed files, their folders and its own hidden files.
12. A run is one download, and every rule above holds for it.
13. An urgent download goes ahead only of the members of its own group.

## Other rules

### Access
- A hidden file can be fetched, though it isn't listed.
- Nothing is encrypted. The check on a file catches damage, but not someone on the path who forges the
  file and its digest. The desk signs in over plain HTTP, so its port belongs on a trusted network.
- The server takes 2,048 downloads at once, and 1,024 from one IP address. Callers may be waiting for the
  digests of 2,048 files over 1 MiB. Those past either limit are told that the server is busy, and
  `fetch` keeps asking for 30 seconds.

### Pacing
- Allowances come from the line, and the operator can't set them.
- The allowance covers blocks, including repeats, each counted as a full datagram. The one short
  answer to each request, or to each datagram of a run's asks, isn't counted.
- Downloads give way to anything that keeps their line's queue long. Each keeps its least rate of 1.25
  blocks a second, unless it's paused or has stopped answering. A caller that has been silent for five
  seconds is tried about once a second, at uneven times.
- A member that's much slower than its group takes a second or two to reach an equal share.
- Downloads that get under 7 blocks a second, or under 28 while they lose blocks, halve their speed
  for one second in every eight.
- A download that loses over 2% of its blocks, and has met no queue for three seconds, is sent half as
  much again as it receives, until it meets a queue or is taken to be policed. Those, and policed ones,
  slow by a fifth for one second in every eight.
- A download that loses blocks only while its line's queue has stood for 100 ms, and isn't full, takes the
  router to use CoDel. It then counts each 1% that it loses as 50 ms of queue.
- A line counts as cut if it loses four or more of a download's blocks in a row, over 20 ms or more. Those
  losses are ignored, and the download goes on at the speed that it had just before. That isn't so for
  one that was getting under 8 blocks a second, unless it was still starting, but even then they're no
  sign of a policer if its round trip is under 200 ms.
- Such losses are a policer's, and not a cut, if they're over within 1.1 seconds of the end of the last.
  On a line that has lately shown a queue, it takes a third time in a row. Those losses count, and if the
  two were 250 ms or more apart, the download goes on at what the line delivered from one to the other.
- On a line that's taken to be policed, they're still a cut if they last over 250 ms and over twice as
  long as the last. A cut of under 250 ms makes a download that was speeding up do so gently again.

### Groups
- A caller is one download. Nothing is remembered about an address once its download ends, and a
  download that ends within about five seconds is never grouped.
- Matching delays alone never group anyone, so callers stay apart wherever a pause wouldn't show, as on a
  line that has no queue. Suspects that average under 7 blocks a second aren't paused.
- A caller that's held back by its shop's line belongs with that shop, even if it also passes through
  head office's queue. Shops that only head office's line holds back are one group.
- Members leave at once if their delay rises 30 ms above the others', or if they alone lose blocks.
  For a minute, they don't rejoin while they're much slower, and the desk counts them as unclear.
- For 45 seconds after being tried with a faster download, a group aims for a queue that's up to 50 ms
  longer, until it's as fast. A download in a group with urgent and ordinary members counts as getting
  an equal share.
- Two lines can be grouped by coincidence, which has been seen with 500 identical shops. A later
  comparison or pause parts them.

### Urgency
- Anyone who may fetch may use `--urgent`. A download is urgent, or not, from its start to its end, in any
  group and after a restart of the server. A run never is, and nor is an older `fetch`.
- Within a group, the urgent members share equally as much of the allowance as they can use, and the
  ordinary ones share what's left equally.
- An ordinary member that's slower than an equal share when it comes behind an urgent one takes turns
  with it until it has reached that share, in a second or two. That shows whether its own line holds it
  back. After that it gives way, down to the least rate, or about 3 blocks a second around a pause.
- When the last urgent member ends or falls silent, the others take up the room again. Those that were
  left under 7 blocks a second start again as new downloads do.
- It takes longer to tell that such a slow member is on another line. When its group splits, it goes or
  stays with the urgent member. For a minute, the other side doesn't rejoin while that goes ahead of anyone.

### Files and names
- The caller of a file that has just changed is told that it's being prepared, and `fetch` waits for as
  long as the writing goes on. Renaming a file doesn't count as changing it. A caller whose download
  has begun is given its offer again if it asks, even if the file has changed since.
- If a new edition is renamed over a file, downloads in progress finish with the old one. If the file is
  written in place, or even touched, they fail and save nothing.
- If a read fails while the digest of a file over 1 MiB is being worked out, the file is refused as
  unreadable for up to five seconds, and then tried again for the next caller.
- A file's name may have subfolders, and up to 1,200 bytes as it's typed. A folder can't be listed in full
  if a name in it, with FOLDER before it, has more.
- It's the server that takes off a leading `./` and a FOLDER's last slashes, so older callers may use them
  too, and the desk shows the name without them.
- A FOLDER that's a link to a folder, or lies under one, is refused. A link that leads nowhere is left out
  of the list. A link to a hidden file is listed, and saved as a file.

### `fetch`
- Each side gives up after 30 seconds of silence. Within that time, `fetch` outlasts a restart of the
  server, which sends the file again from the start. A later `fetch` doesn't resume an earlier one.
- A `fetch` that's interrupted removes what it has written. One that's killed outright leaves a hidden
  file beside its output, until the next `fetch` to that name.

### `sync`
- A run refuses the whole list, and leaves DIR untouched, if a name in it is hidden, repeated or doesn't
  lead down from DIR.
- A run follows no link inside DIR. A file fails if a link or a folder is in its place, a link is on
  the way to it, or its old copy can't be read. A file that's replaced keeps its permissions.
- A run waits for a file that the server is too busy to open, as it does for one that's still being written.
- A run that's interrupted or gives up reports each file that's left as failed, and keeps their parts.
  One that settles every file removes every part in DIR. A signal ends it as it does `fetch`.
- When the server restarts during a run, it lists the folder again. New names are ignored, those that
  have gone fail, and the run gives up if the folder is now refused. The list and the offers don't count
  toward the 1 MB that may be sent again.
- A run that has nothing to be sent for now is sent one empty block a second.
- Control characters in a name are printed as U+FFFD, and saved as they are.

### The desk
- The desk shows the downloads in progress and the last 50 pauses. The server saves nothing.
- A member keeps its latest evidence, even after the other download that it names has ended.
- A run's count of files done is its caller's word, and includes those that failed.
