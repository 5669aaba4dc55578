# Reviews

## 2027-01-09, at 3a8f3b7

Four bugs were found. None damaged a file or stopped the server. Each was seen with the built program.
Lines were emulated as in test/shop_line.py, 12 ms away with a queue of 200 ms unless it says otherwise.

### Bugs, worst first

**1. Behind a full head office, an urgent fetch breaks up its shop's group, and then goes ahead of
downloads that aren't in its group.**
- *Input.* Shops A and B each have 4 Mbit/s, behind a head office of 6 Mbit/s. Five advisers in each sync
  10 MB. At second 30, a sixth in A fetches 30 MB with `--urgent`. Watch the desk and the lines for a minute.
- *Right answer.* It goes ahead only of its own group (rule 14), does nothing while it's alone in one
  (README.md), and is grouped as any other is (TICKET.md). Without `--urgent`, all eleven stay in one
  group, at about 55 blocks a second each.
- *What it did,* in three runs of three. About 20 seconds into the fetch, and again every 12 to 20
  seconds, A's group fell apart, often into six groups of one. For up to six seconds the urgent fetch was
  alone in its group with 260 to 370 blocks a second, while A's other five mostly had 5 to 20. B's five,
  in a group of their own, fell as low as 14 to 34. In two runs the order was then reversed: back in one
  group, the urgent fetch had 47 blocks a second and each ordinary member 57 or 65.
- The simulated agency of src/agency.tests shows the same, with seeds 1 and 2.

**2. After an urgent fetch ends, the line can stay mostly idle for 30 seconds or more.**
- *Input.* Runs of `sync` have filled a line for 20 seconds. An urgent fetch of 12 seconds' worth (6 MB on
  4 Mbit/s) starts and ends. Time how long the runs then take to use 80% of the line.
- *Right answer.* README.md's Limits say "two or three seconds", "or up to seven on a distant, noisy or
  jittery one".
- *What it did:*

  | Line | Runs | Seconds |
  |-|-|-|
  | 4 Mbit/s | 5 | 3, as promised |
  | 4 Mbit/s | 1 | 5 |
  | 20 Mbit/s | 2 | 7 |
  | 4 Mbit/s, 150 ms away | 5 | 13 |
  | 4 Mbit/s, 300 ms away | 5 | 32 |
  | 4 Mbit/s, 40 ms away, 2% lost each way, 15 ms of jitter | 5 | 11, 27 and 43 in three tries |

  In simulation, with 24 seeds, the last line took up to 70 seconds.

**3. `sync` leaves out some links to files inside the served folder, and exits 0.**
- *Input.* Serve `--root files`, which has `2027/spain.pdf`, and `latest.pdf` as a link to
  `../files/2027/spain.pdf`. Or make `current` a link to `files`, and `abs.pdf` a link to the absolute path
  of `current/2027/spain.pdf`. Run `sync --into copy`.
- *Right answer.* The link is saved too. README.md says that the list includes "links to files inside the
  served folder", and these end at one.
- *What it did.* It printed `1 saved, 0 unchanged, 0 failed`, exited 0, and saved neither link.
  `fetch latest.pdf` says "the server couldn't read the file, or it has changed". Links to
  `2027/spain.pdf`, or to its real absolute path, do work.

**4. `fetch` can't get a file whose name isn't UTF-8.**
- *Input.* Serve a file named `caf\xe9.pdf` (Latin-1), and run `fetch $'caf\xe9.pdf' --out x`.
- *Right answer.* It's saved. NOTES.md says that a caller may fetch any file in the folder. `sync` saves
  this one, and takes such a name as its FOLDER.
- *What it did.* It exited 1 with "there's no such file".

### For the owner to decide

These could hurt a user, and each was tried. README.md or NOTES.md already gives all but the last two.

- **A writer that stops for over five seconds.** `fetch` saved the part that had been written, `sync`
  replaced a good old copy with it, and both exited 0.
- **Anyone who can reach the port can shut everyone else out.** Two sockets on two addresses held all
  2,048 places, and a `fetch` failed as busy after 30 seconds. As runs of a folder of 10,000 files, they
  took the server from 5 MB of memory to 1.6 GB.
- **Hidden files can be fetched.** `fetch .env` worked, though `sync` doesn't list it.
- **`--urgent` gives way to a shop's other traffic.** While something else kept the queue at 150 ms, an
  urgent fetch got 1 to 5 blocks a second for a minute.
- **`--urgent` does nothing on a policed line.** Beside five runs on 4 Mbit/s, 3 MB took 49 seconds.
- **`--urgent` can stop other shops,** where only head office's line holds them back. In simulation, a
  second shop fell from 27% of its line to under 1% for as long as the fetch lasted.
- **`--urgent` against an older server** fails after 30 seconds, with "the server didn't answer".
- **Small files fetched one by one flood a line.** Sixty callers of a 25 kB file on 2 Mbit/s lost 39%.
- **A route that gets longer idles the line for about a minute.** When 50 ms was added each way during a
  lone fetch, it used 2 to 25% of an empty line for 50 seconds.
- **A run whose output isn't read fails, and blames the server.** With 4,000 files, and a pipe left unread
  for 55 seconds as a pager leaves it, 2,271 failed with "the server didn't answer".

### Also tried, with nothing wrong

- Odd and longest names, sizes at the edges of a block and of a digest's step, a file of over 4 GiB, and
  dates far in the past and the future.
- Pipes, folders, loops and dangling links in the served folder, in DIR and as `--out`. A served folder
  that's a link, a run into the served folder and into a folder inside it, and two fetches to one name.
- 29 runs on a lossy line, while runs were killed, the server restarted and editions were replaced. Every
  file in DIR was always a whole edition, and exit 0 meant that all were there.
- 60,000 odd datagrams, including asks with the largest numbers. The desk with no token, a wrong one, and
  markup in a name.
- In simulation, 400 random agencies with urgent, idle, moving and silent callers, two urgent fetches that
  start apart, and long urgent fetches on eleven kinds of line.

Not tried: a real network, a disk that ignores capitals, a power cut, and unreadable files. For crowds,
lying callers and the rest of README.md's Limits, the project's own tests were relied on.
