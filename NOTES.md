# Notes

## Open questions
- A policer that's topped up at intervals loses what's left of each budget, and a small budget may leave
  over a fifth. At 400 kbit/s and 70 ms it covers 2.8 blocks, so no pacing can use over 70% of the line.
  Rule 7 therefore counts what such a line carries in whole blocks. Is that what the ticket means?

## Rules that must always hold
1. A group's members together are never sent more than the group's allowance.
2. Callers are never grouped merely because both have steady delays.
3. A constant difference between callers' clocks changes nothing.
4. Regrouping never loses track of a block that hasn't been acknowledged.
5. Nobody is left with a damaged or partial file: it's saved only once it has been checked.
6. Nobody can have the server flood someone else, or read a file outside the served folder. What
   each download is sent follows what really reaches its caller, whatever that says, even about what it
   already has. This isn't promised for a caller that starts many downloads.
7. A shop's line isn't kept flooded by our own downloads, whichever groups they're in, provided that
   it carries two blocks a second for each. A policed line has to carry 30 for each, and let a burst
   of 50 ms through. Its budget may be topped up continuously, or at any interval from 50 ms to a second,
   and then it carries the whole blocks that each budget covers.
   Once they've settled, it then drops under 3% and is at least 80% used. This isn't promised for
   downloads that end within about five seconds, or on a crowded line whose queue holds under 100 ms,
   five blocks or fewer, or more than a second. Rule 8 comes first on all of these.
   A line that was in use is 80% used again within ten seconds of the end of any cut of up to three
   seconds. But where cuts that come under five seconds apart can't be told from a policer that's topped
   up at intervals, the line may be taken for policed. A cut in a download's first second may cost what
   README.md says.
   A line may have up to 40 ms of jitter, if it keeps its blocks in order. With more, or with blocks
   that overtake, it may be less used. Its router may use CoDel, if it carries 400 kbit/s, and 20 blocks
   a second for each download.
8. No download is starved: each goes on, and ends with its checked file.
9. A block counts as delivered only once, and only if its caller received it, short of a guess that's
   too unlikely to matter.
10. No file is offered within five seconds of its last change, before or after, by the server's clock.
11. Whatever the server says, a run of `sync` changes nothing outside DIR, and nothing inside but the
    listed files, their folders and its own hidden files.
12. A run exits 0 only if every listed file is in DIR, whole and checked.
13. A run is one download, and every rule above holds for it.
14. An urgent download goes ahead only of the members of its own group.
15. Where no download is urgent, urgency changes nothing.

## Other rules
- Anyone who can reach the UDP port may list the served folder and fetch any file in it, even a hidden
  one, and nothing is encrypted. The check on a file catches damage, but not someone on the path who
  forges the file and its digest.
- The desk signs in over plain HTTP, so its port belongs on a trusted network.
- Allowances come from the line, and the operator can't set them.
- Anyone who may fetch may use `--urgent`. Within a group, the urgent members share equally as much of
  the allowance as they can use, and the ordinary ones share what's left equally. When the last urgent
  one ends or falls silent, the others take up the room again.
- An ordinary member that's slower than an equal share when it comes behind an urgent one takes turns
  with it until it has reached that share, in a second or two. That shows whether its own line holds it
  back. After that it gives way, down to 1.25 blocks a second, or about 3 around a pause.
- Members that were left under 7 blocks a second start again as new downloads do, once no urgent
  member is heard. Their delays are few, so it takes longer to tell that one is on another line.
- A download is urgent, or not, from its start to its end, in any group and after a restart of the
  server. A run never is, and nor is an older `fetch`.
- Downloads give way to anything that keeps their line's queue long, including a shop's other traffic.
  Each is still allowed 1.25 blocks (1.5 kB) a second, unless it's paused or has stopped answering.
- Downloads that get under 7 blocks a second, or under 28 while they lose blocks, halve their speed
  for one second in every eight.
- A download that loses over 2% of its blocks, and has met no queue for three seconds, is sent half as
  much again as it receives, until it meets a queue or is taken to be policed. Those, and policed ones,
  slow by a fifth for one second in every eight.
- A download that loses blocks only while its line's queue has stood for 100 ms, and isn't full, takes the
  router to use CoDel. It then counts each 1% that it loses as 50 ms of queue.
- A line counts as cut if it loses four or more of a download's blocks in a row, over 20 ms or more. Those
  losses are ignored, and the download goes on at the speed that it had just before. That isn't so for
  one that was getting under 8 blocks a second, unless it was still starting, but even then they're no
  sign of a policer if its round trip is under 200 ms.
- A run of losses that's over within 1.1 seconds of the end of the last is a policer's, and not a cut. On
  a line that has lately shown a queue, it takes a third in a row. Its losses count, and if the two were
  250 ms or more apart, the download goes on at what the line delivered from one to the other.
- On a line that's taken to be policed, a run of losses is still a cut if it lasts over 250 ms and over
  twice as long as the last. A cut of under 250 ms makes a download that was speeding up do so gently again.
- A caller that has been silent for five seconds is tried about once a second, at uneven times.
- A caller is one download. Nothing is remembered about an address once its download ends, and a
  download that ends within about five seconds is never grouped.
- The allowance covers blocks, including repeats, each counted as a full datagram. The one short
  answer to each request, or to each datagram of a run's asks, isn't counted.
- Matching delays alone never group anyone. A pause has to confirm the match, so callers stay apart,
  each with its own allowance, on a line that has no queue, or that has so many downloads (over
  about 300) that one pause doesn't show. Suspects that average under 7 blocks a second aren't paused.
- A caller that's held back by its shop's line belongs with that shop, even if it also passes through
  head office's queue. Shops that only head office's line holds back are one group.
- A member may take only a little more of its group's allowance than it has been receiving, so a
  much slower one takes a second or two to reach an equal share.
- Members leave at once if their delay rises 30 ms above the others', or if they alone lose blocks.
  For a minute, they don't rejoin while they're much slower, and the desk counts them as unclear.
- When a group with an urgent member splits, those under 7 blocks a second go or stay with that member.
  For a minute, the other side doesn't rejoin while it goes ahead of anyone.
- For 45 seconds after being tried with a faster download, a group aims for a queue that's up to 50 ms
  longer, until it's as fast. A download in a group with urgent and ordinary members counts as getting
  an equal share.
- Two lines can be grouped by coincidence, which has been seen with 500 identical shops. A later
  comparison or pause parts them.
- A member keeps its latest evidence, even after the other download that it names has ended.
- The server takes 2,048 downloads at once, and 1,024 from one IP address. Further callers are told
  that it's busy, and `fetch` keeps asking for 30 seconds.
- Each side gives up after 30 seconds of silence. Within that time, `fetch` outlasts a restart of the
  server, which sends the file again from the start. A later `fetch` doesn't resume an earlier one.
- A `fetch` that's interrupted removes what it has written. One that's killed outright leaves a hidden
  file beside its output, until the next `fetch` to that name.
- The caller of a file that has just changed is told that it's being prepared, and `fetch` waits for as
  long as the writing goes on. Renaming a file doesn't count as changing it. A caller whose download
  has begun is given its offer again if it asks, even if the file has changed since.
- To publish a new edition, rename it over the old one, and downloads in progress finish with the
  old one. If a file is written in place, or even touched, they fail and save nothing.
- If a read fails while the digest of a file over 1 MiB is being worked out, the file is refused as
  unreadable for up to five seconds, and then tried again for the next caller.
- Callers may be waiting for the digests of 2,048 files over 1 MiB. Those who ask for another such file
  are told that the server is busy.
- A file's name may have subfolders, and up to 1,200 bytes as it's typed. A link that leads out of the
  served folder is refused.
- It's the server that takes off a leading `./` and a FOLDER's last slashes, so older callers may use them
  too, and the desk shows the name without them.
- A FOLDER that's a link to a folder, or lies under one, is refused.
- A folder can't be listed in full if a name in it, with FOLDER before it, has over 1,200 bytes. A link
  that leads nowhere is left out. A link to a hidden file is listed, and saved as a file.
- A run refuses the whole list, and leaves DIR untouched, if a name in it is hidden, repeated or doesn't
  lead down from DIR.
- A run follows no link inside DIR. A file fails if a link or a folder is in its place, a link is on
  the way to it, or its old copy can't be read. A file that's replaced keeps its permissions.
- For a run, a file is still changing for as long as it's within five seconds of its last change. One
  that the server is too busy to open is treated in the same way.
- A run that's interrupted or gives up reports each file that's left as failed, and keeps their parts.
  One that settles every file removes every part in DIR. A signal ends it as it does `fetch`.
- When the server restarts during a run, it lists the folder again. New names are ignored, those that
  have gone fail, and the run gives up if the folder is now refused. The list and the offers don't count
  toward the 1 MB that may be sent again.
- A run that has nothing to be sent for now keeps its speed, and is sent one empty block a second.
- Control characters in a name are printed as U+FFFD, and saved as they are.
- A run's count of files done, which the desk shows, is its caller's word, and includes those that
  failed.
- The desk shows the downloads in progress and the last 50 pauses. The server saves nothing.
