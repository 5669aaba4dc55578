# Limits

This page says where the program does less well, beginning with what users will meet first. README.md
explains its terms, and the rules that it cites are in NOTES.md.

The figures are from simulation, on lines whose queues hold 200 ms unless it says otherwise. Those for
`sync`, and those marked "with real callers", are from the built program.

## Files and names

- **A writer that stops for over five seconds can be taken for finished,** and then part of its file is
  saved. So can one whose files are dated by a clock that's over five seconds out. Publish by renaming.
- **Fetching very small files one by one floods a crowded line,** since each download starts at about 20
  blocks a second. With 60 at a time on 2 Mbit/s, files of about 25 kB lose 40%, of 120 kB 7%, and of
  500 kB under 1%. Use `sync`: 40 real runs of 25 kB files on that line lost 1%.
- **A link that leaves the served folder and comes back isn't served.** `sync` silently leaves it out, and
  still exits 0. `fetch` is refused, and says that the server couldn't read the file. If the folder is
  `files`, a link in it to `../files/spain.pdf` is such a link, and one to `spain.pdf` works.
- **`fetch` can't get a file whose name isn't UTF-8,** and says that there's no such file. `sync` saves it.

## `sync`

- **Every run has both sides read every file,** unless the server has its digest from the last five
  minutes, as it does for about 256 files. An unchanged set of 1,500 files and 1.6 GB took 9 seconds.
- **Tiny files cost more than their size.** Each adds about 60 bytes and its name, and two syncs of the
  caller's disk. 10,000 files of 100 bytes took 2.3 to 8 seconds, where one file of 1 MB took 1.5. Twenty
  such runs at once took 24 seconds into memory, and 67 onto one disk.
- **A run whose output goes unread can fail.** When it was piped to something that read nothing for 55
  seconds, as a pager may, its remaining files failed with "the server didn't answer".
- **DIR has to be on one disk that tells capitals from small letters.** A file under a mount point in
  DIR fails. Where `A.pdf` and `a.pdf` are one name, one replaces the other unnoticed.
- **A power cut at the caller may damage a part,** and then the next run fetches that file whole.
- **A run that has been waiting goes on at its old speed.** If its line has filled meanwhile, it loses
  blocks until it has slowed again.

## `--urgent`

- **It does nothing while a download is alone in its group.** That's so in its first few seconds
  (usually about five), and on a line whose callers stay apart, such as a policed or a crowded one. Once
  it's grouped, it takes three to five seconds to fill the line.
- **It goes ahead of its whole group.** Where only head office's line holds shops back, that includes
  other shops. A member that's grouped with it by mistake may wait 20 seconds or more to be parted.
- **The others take two or three seconds to fill the line again,** or up to seven on a jittery one. With
  real callers, a distant or noisy line took 14 to 33 seconds.
- **Once it's parted from another shop, it gets only its own shop's share of a full head office.** If
  some of its shop are left behind by mistake, as in about one simulated run in 3,000, they stay apart
  from it for a minute.
- **On a noisy, distant line, an urgent fetch that comes late can take 20 seconds or more to join its
  group.**

## The server and the desk

- **A server that may open only 256 files can't serve a large run.** With real callers, it failed a run of
  10,000 files as busy, and then other callers too, for five minutes. A hard limit of 1,024 was enough.
- **The server holds a run's list and its unacknowledged blocks in memory.** At worst that's about 40 MB
  for one run.
- **The desk shows a waiting run at its old speed,** though it's sent only a block a second.

## Finding the groups

- **Other traffic can keep callers apart.** They may stay ungrouped for as long as a shop's other
  traffic, such as one long transfer, keeps its queue full. Their downloads give way to it.
- **Slow downloads may stay apart.** To be grouped within a minute, each download needs about 10
  blocks a second (100 kbit/s) of its line, which is 20 downloads on 2 Mbit/s. Between 7 and 10 some
  are grouped, and below 7 they aren't compared. Large crowds need more: 150 downloads on 20 Mbit/s
  become one group and 200 don't quite, and about 300 is the most on a fast line. Downloads that stay
  apart still slow to what their line carries, though their shares are less equal.
- **A stall of a second or so that hits a shop's callers unevenly can split their group** for 20 seconds.

## Crowded lines

A line is crowded when it has only a few blocks a second for each download.

- **A line has to carry two blocks a second (20 kbit/s) for each download.** It then drops under 3%
  of them if its queue holds 20 blocks, under 4% if it holds 10, and under 8% if it holds 5. With 3 or
  4 it can drop up to 11%. The tests have these limits, which a rare run on the worst lines exceeds. The
  worst line that was found is 160 kbit/s with eight downloads, which drops 6 to 7% on average.
- **A crowded line with a very short queue still drops more.** Sixty downloads on 2 Mbit/s lose 1% if
  its queue holds 100 ms, 9% at 50 ms, and 19% at 20 ms.
- **A crowded line with a very long buffer can keep it nearly full.** With 25 downloads on 500 kbit/s
  and room for 3 seconds, the queue is about 2 seconds after a minute, and creeps up from there.
- **A hopelessly crowded line can lose a download,** if none of its blocks gets through for 30 seconds.
  That ends one in about 300 runs of twenty downloads on 128 kbit/s, and of sixty on 2 Mbit/s with a
  2 ms queue.

## Cuts, noise and changes of route

A cut drops everything for a while, and a noisy line loses datagrams at random.

- **A cut in a download's first second can end its fast start.** That costs a few seconds, up to 16
  on a line that's 80 ms away, and 30 on one that's over 100. After a later cut of up to three seconds,
  the line is 80% used again in one to four.
- **Cuts that come under five seconds apart may get a line taken for policed,** where they can't be told
  from a policer that's topped up at intervals. Today that takes cuts which end within about a second of
  each other. A lone fetch that's cut for 50 ms in every second uses about 30% of its line.
- **A very noisy line nearly stops a download.** With real callers and 8% lost each way, 10 MB on 4 Mbit/s
  took 100 seconds or more instead of 22. With 10%, it nearly stops.
- **A slow, noisy line is on rare occasions taken for one with CoDel.** One of 500 kbit/s that lost 2%
  each way was about 40% used for 15 seconds.
- **A route that gets longer is taken for a queue.** With real callers, one that got 50 ms longer each way
  could leave its line mostly idle for a minute.

## Jitter

Jitter delays each block by a different amount, even where there's no queue.

- **Over 40 ms of jitter can't be told from a queue.** A lone fetch on 20 Mbit/s still fills it with
  60 ms, but uses about 80% with 80 ms, 40% with 100 ms and 3% with 150 ms.
- **Blocks that overtake each other by over 20 ms are taken to be lost.** With 40 ms of such jitter, a
  lone fetch uses under 60% of 4 Mbit/s, and a tenth of 20 Mbit/s.
- **Jitter costs more on a line that's also noisy, or was steady before.** With 40 ms of it, 4 Mbit/s is
  about 94% used if it loses 1% each way, and half used (at worst 3%) at 3%. Jitter that begins during
  a download is taken for a queue for up to a minute.

## Policed lines

A policed line has no queue, and drops whatever is sent above its rate.

- **A policed line is told from a noisy one by one rule.** It's taken to be policed if it drops over
  one block in seven without showing a queue, until it shows one or drops a block while the downloads
  have slowed by a fifth. It then drops about 1% and is 97% used, or 95% if it's topped up at intervals.
  But shares can be very unequal, and room that's freed takes up to 20 seconds to fill. The rule can't
  tell these apart:
  - A line that's both policed and noisy is tried afresh every few seconds, and drops up to 7%. At
    2 Mbit/s it's about 92% used if it loses 1% each way, and 80% (at worst 70%) at 3%. At 300 kbit/s
    that's 82% and 56%. With 1% each way, one that's topped up every half second drops up to 9%, and every
    second up to 16%.
  - A cut of under four blocks is taken for noise. If it comes while the downloads have slowed, the line
    is tried afresh once, and drops more for 5 to 15 seconds.
  - A policed line whose delays vary anyway is taken for one with a queue. It drops 3 to 4% behind a
    full head office, and up to 8% with 15 ms of jitter. If it's topped up every second, it can drop 10%
    behind a full head office, and be under half used.
  - A queue that holds under about 10 ms, or less than one block, can be taken for a policer.
  - So can a line that loses 5% each way. That usually costs under eight seconds, but about one lone
    fetch in 500 slows to a crawl.
- **A policed line that's slower or stricter than rule 7 asks drops more.** With 10 blocks a second for
  each download it drops 3%, and with 3 a quarter. If its burst holds fewer blocks than there are
  downloads, it can drop 5 to 25%, or more in a crowd, and be as little as a third used.
- **A policer that's topped up at intervals carries only whole blocks,** if what's left of each budget is
  lost. So 400 kbit/s with an interval of 70 ms is about 67% used, where 70% is the most possible.

## Routers with CoDel

CoDel keeps a router's queue short by dropping blocks before it's full.

- **Callers behind CoDel mostly stay apart,** since its queue is too short for a pause to show. Their
  shares can then be very unequal, as little as 5 blocks a second, and `--urgent` does nothing.
- **A line with CoDel has to carry 400 kbit/s, and 20 blocks a second for each download.** It then
  drops 1 to 2%. With 15 each it drops 2 to 3%, with 10 about 4%, with 7 about 7%, and with 4 a fifth.
  With 30 ms of jitter as well, it drops 3 to 6%. If it suddenly becomes ten times slower, it may be
  underused for a minute.

## Callers that misbehave

- **A caller that hides its delays can fill its own line,** as any other traffic can, and the downloads
  beside it then get about a block a second or less. No way of lying that was tried drew over twice
  what the line carried in 45 seconds, but saving up acknowledgments drew six times for a second.
- **Many downloads from one caller each start at about 20 blocks a second,** before any acknowledgment
  is needed, and an address may have 1,024. So rule 9 limits each download, and not such a caller.
