# Reviews

## 2027-01-09, at 3a8f3b7

Four bugs were found. None damaged a file or stopped the server. Each was seen with the built program.
Lines were emulated as in test/shop_line.py, 12 ms away with a queue of 200 ms unless it says otherwise.

### Bugs, worst first

**1. Behind a full head office, an urgent fetch breaks up its shop's group, and then goes ahead of
downloads that aren't in its group.**
- *Input.* Shops A and B each have 4 Mbit/s, behind a head office of 6 Mbit/s. Five advisers in each sync
  10 MB. At second 30, a sixth in A fetches 30 MB with `--urgent`. Watch the desk and the lines for a minute.
- *Right answer.* It goes ahead only of its own group (rule 14), does nothing while it's alone in one
  (README.md), and is grouped as any other is (TICKET.md). Without `--urgent`, all eleven stay in one
  group, at about 55 blocks a second each.
- *What it did,* in three runs of three. About 20 seconds into the fetch, and again every 12 to 20
  seconds, A's group fell apart, often into six groups of one. For up to six seconds the urgent fetch was
  alone in its group with 260 to 370 blocks a second, while A's other five mostly had 5 to 20. B's five,
  in a group of their own, fell as low as 14 to 34. In two runs the order was then reversed: back in one
  group, the urgent fetch had 47 blocks a second and each ordinary member 57 or 65.
- The simulated agency of src/agency.tests shows the same, with seeds 1 and 2.

**2. After an urgent fetch ends, the line can stay mostly idle for 30 seconds or more.**
- *Input.* Runs of `sync` have filled a line for 20 seconds. An urgent fetch of 12 seconds' worth (6 MB on
  4 Mbit/s) starts and ends. Time how long the runs then take to use 80% of the line.
- *Right answer.* README.md's Limits say "two or three seconds", "or up to seven on a distant, noisy or
  jittery one".
- *What it did:*

  | Line | Runs | Seconds |
  |-|-|-|
  | 4 Mbit/s | 5 | 3, as promised |
  | 4 Mbit/s | 1 | 5 |
  | 20 Mbit/s | 2 | 7 |
  | 4 Mbit/s, 150 ms away | 5 | 13 |
  | 4 Mbit/s, 300 ms away | 5 | 32 |
  | 4 Mbit/s, 40 ms away, 2% lost each way, 15 ms of jitter | 5 | 11, 27 and 43 in three tries |

  In simulation, with 24 seeds, the last line took up to 70 seconds.

**3. `sync` leaves out some links to files inside the served folder, and exits 0.**
- *Input.* Serve `--root files`, which has `2027/spain.pdf`, and `latest.pdf` as a link to
  `../files/2027/spain.pdf`. Or make `current` a link to `files`, and `abs.pdf` a link to the absolute path
  of `current/2027/spain.pdf`. Run `sync --into copy`.
- *Right answer.* The link is saved too. README.md says that the list includes "links to files inside the
  served folder", and these end at one.
- *What it did.* It printed `1 saved, 0 unchanged, 0 failed`, exited 0, and saved neither link.
  `fetch latest.pdf` says "the server couldn't read the file, or it has changed". Links to
  `2027/spain.pdf`, or to its real absolute path, do work.

**4. `fetch` can't get a file whose name isn't UTF-8.**
- *Input.* Serve a file named `caf\xe9.pdf` (Latin-1), and run `fetch $'caf\xe9.pdf' --out x`.
- *Right answer.* It's saved. NOTES.md says that a caller may fetch any file in the folder. `sync` saves
  this one, and takes such a name as its FOLDER.
- *What it did.* It exited 1 with "there's no such file".

### For the owner to decide

These could hurt a user, and each was tried. README.md or NOTES.md already gives all but the last two.

- **A writer that stops for over five seconds.** `fetch` saved the part that had been written, `sync`
  replaced a good old copy with it, and both exited 0.
- **Anyone who can reach the port can shut everyone else out.** Two sockets on two addresses held all
  2,048 places, and a `fetch` failed as busy after 30 seconds. As runs of a folder of 10,000 files, they
  took the server from 5 MB of memory to 1.6 GB.
- **Hidden files can be fetched.** `fetch .env` worked, though `sync` doesn't list it.
- **`--urgent` gives way to a shop's other traffic.** While something else kept the queue at 150 ms, an
  urgent fetch got 1 to 5 blocks a second for a minute.
- **`--urgent` does nothing on a policed line.** Beside five runs on 4 Mbit/s, 3 MB took 49 seconds.
- **`--urgent` can stop other shops,** where only head office's line holds them back. In simulation, a
  second shop fell from 27% of its line to under 1% for as long as the fetch lasted.
- **`--urgent` against an older server** fails after 30 seconds, with "the server didn't answer".
- **Small files fetched one by one flood a line.** Sixty callers of a 25 kB file on 2 Mbit/s lost 39%.
- **A route that gets longer idles the line for about a minute.** When 50 ms was added each way during a
  lone fetch, it used 2 to 25% of an empty line for 50 seconds.
- **A run whose output isn't read fails, and blames the server.** With 4,000 files, and a pipe left unread
  for 55 seconds as a pager leaves it, 2,271 failed with "the server didn't answer".

### Also tried, with nothing wrong

- Odd and longest names, sizes at the edges of a block and of a digest's step, a file of over 4 GiB, and
  dates far in the past and the future.
- Pipes, folders, loops and dangling links in the served folder, in DIR and as `--out`. A served folder
  that's a link, a run into the served folder and into a folder inside it, and two fetches to one name.
- 29 runs on a lossy line, while runs were killed, the server restarted and editions were replaced. Every
  file in DIR was always a whole edition, and exit 0 meant that all were there.
- 60,000 odd datagrams, including asks with the largest numbers. The desk with no token, a wrong one, and
  markup in a name.
- In simulation, 400 random agencies with urgent, idle, moving and silent callers, two urgent fetches that
  start apart, and long urgent fetches on eleven kinds of line.

Not tried: a real network, a disk that ignores capitals, a power cut, and unreadable files. For crowds,
lying callers and the rest of README.md's Limits, the project's own tests were relied on.

## 2027-01-09, second review, at a2748dc

This one looked where the first didn't: at lines that misbehave while nothing is urgent, and at a busy
server. Three bugs were found, all in pacing. None damaged a file or stopped the server. The first review's
four are still open, since the code hasn't changed. Everything was seen with the built program, on emulated
lines of 4 Mbit/s, 12 ms away and with a queue of 200 ms, unless it says otherwise.

### Bugs, worst first

**5. A cut of one or two seconds leaves the line mostly idle for half a minute.**
- *Input.* One `fetch` or `sync` has filled its line. Drop every datagram for one second, as Wi-Fi can.
  With test/shop_line.py, fetch 10 MB through `Line(4000)`, and set its `loss` to 1 from second 8 to 9.
- *Right answer.* It's back to full speed in 6 to 8 seconds, as it is after a cut of 2.5 or 4 seconds. Rule 7
  has the line at least 80% used, and even a policed line refills in "up to 20 seconds" (README.md).
- *What it did.* That fetch took 44 to 47 seconds in four tries of four. It takes 22 with no cut, and 32 with
  a cut of three seconds. In 12 of 18 other tries, with cuts of 1 to 2 seconds on 4 or 20 Mbit/s, it took 27
  to 44 seconds to use 80% of the line again, and mostly used under 15% meanwhile.
- With a cut of one second every 16, it takes minutes. 15 MB took 156 and 276 seconds, though the line
  carries it in about 33. On 20 Mbit/s, 50 MB took 98, 151 and 273 seconds, against 22 with no cuts.
- Five runs on one line recovered in 4 to 7 seconds.

**6. With 30 ms or more of jitter, an empty line can stay under 80% used for the whole download.**
- *Input.* One `fetch` of 10 MB. After the queue, each block is delayed by a random time of up to the
  jitter. Blocks stay in order, as in src/agency.tests. There's no loss and no other traffic.
- *Right answer.* About 22 seconds. Rule 7 has the line at least 80% used, and neither it nor README.md's
  Limits make an exception for jitter on a line with a queue.
- *What it did,* though the line dropped nothing:

  | Jitter | Seconds | Seconds, if blocks may overtake |
  |-|-|-|
  | 15 ms | 22 | |
  | 40 ms | 43 and 46 | 61 and 69 |
  | 60 ms | 52 and 54 | 139 and 163 |
  | 100 ms | 173 and 195 | |

  After a minute, a lone fetch used about a third of 20 Mbit/s with 30 ms of jitter, and five used under 60%
  of 4 Mbit/s with 100 ms. Five did fill it with 40 ms.

**7. A line whose router uses CoDel is kept dropping 6 to 9%.**
- *Input.* The queue also drops as CoDel does (RFC 8289), with its usual target of 5 ms and interval of
  100 ms. Start 1, 5 or 20 long fetches, and count the drops from second 10 to second 80.
- *Right answer.* Under 3% (rule 7). The line isn't crowded or policed, so no exception applies.
- *What it did.* It dropped 6 to 9% in every ten seconds, with any of those numbers, and didn't settle. On
  20 Mbit/s it mostly dropped 3 to 6%. The line stayed full. Five callers weren't one group after 80 seconds.

### For the owner to decide

- **A very noisy line nearly stops a download.** With 8% lost each way, 10 MB took 79 and 93 seconds. With
  10%, it hadn't ended after 450, in two tries. With 5% it's fine. README.md says that a line which loses over
  one block in seven is taken to be policed, but not what that costs.
- **A server that may open only 256 files is left busy for five minutes by one run.** With that as its hard
  limit, a `sync` of 10,000 small files saved 0 in one try and 44 in another. Every `fetch` then failed with
  "the server is busy" until second 304. A hard limit of 1,024 was enough. README.md gives no minimum.
- **`sync 2027/` and `sync ./2027` say "there's no such folder",** though `sync 2027` works. So does
  `sync .`, and `fetch ./2027/a.pdf` says "there's no such file".
- **The desk shows an idle run at its old speed.** One that waited 30 seconds for a changing file was shown
  at 2 to 4 Mbit/s, while it was sent a block a second.
- **Runs that start apart wait for the server to read every file again,** as README.md says. With 1,500
  unchanged files of 1.6 GB, one run took 7 seconds, and thirty together took 20. Started two seconds apart,
  they took up to 82.

### Also tried, with nothing wrong

- Cuts of 10 and 25 seconds, a caller or the server stopped for 20, and a line that slows and speeds up.
- Lines 600 ms away, of 24 kbit/s, with bursts, and policed from afar. One shop's callers at different
  distances, and callers that keep coming and going.
- Thin uplinks, with up to 20 runs of 10,000 files. They were slower, but all finished.
- A caller's port that keeps changing, while datagrams are lost, and repeated up to five seconds late.
- Every file replaced every 8 to 30 seconds during a run. An urgent fetch into the DIR of a run, and a shop
  that downloads while thirty runs keep the server reading.
- `nohup`, a limit on the caller's file size, many spellings of `--root`, `--into` and `--out`, a port that's
  in use, and the desk with a name that isn't UTF-8.

Not tried: a real network, IPv6, a server with several addresses, a router with a queue for each caller,
a power cut, and unreadable files. README.md's "What's proved" wasn't checked again.
