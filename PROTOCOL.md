# The protocol

Every datagram is a kind (1 byte), a ticket (8), its fields, and the CRC-32C of all that (4).
Numbers are big-endian. The ticket is a random number that the caller picks for one download. A
datagram that's damaged or malformed is ignored.

| From | Kind | Name | Fields, with their sizes in bytes |
|-|-|-|-|
| caller | `Q` | request | token (8), the file's name in UTF-8 (the rest) |
| caller | `U` | urgent request | the same as a request |
| caller | `S` | sync | token (8), the folder's name in UTF-8 (the rest, or nothing for the served folder) |
| caller | `W` | asks | the number of the first ask (8), how many files are done (2), asks (the rest) |
| caller | `A` | ack | block number (8), the block's stamp (4) and receipt (7), the caller's stamp on receiving it (4) |
| caller | `G` | goodbye | none |
| server | `c` | challenge | token (8) |
| server | `p` | preparing | none |
| server | `o` | offer | the file's size (8), its SHA-256 (32) |
| server | `b` | block | number (8), stamp (4), receipt (7), bytes (1,200, or fewer in the last block) |
| server | `r` | refusal | code (1): 1 for no such file, 2 for unreadable or changed, 3 for busy, 4 for no such folder, 5 for a folder that can't be listed, 6 for too many files |
| server | `h` | heard | how many of the run's asks it has taken (8) |
| server | `n` | no such run | none |

A stamp is a steady clock's reading in microseconds, modulo 2^32. It may start anywhere.

A receipt is a number that only the server can work out. It's different for each download, block and
stamp. The largest datagram is 1,232 bytes, which fits any IPv6 path.

Before there were receipts, a request's kind was `R`. That's now ignored, so an older `fetch` fails.

## Fetching a file

1. The caller sends a request with any token, and gets a challenge. It repeats the request with the
   challenge's token, which works from that address and port for one to two minutes.
2. It goes on repeating the request until it gets an offer or a refusal. The answer is `preparing`
   while the file's time of last change is within five seconds of the server's clock, and then while
   the server works out its digest.
3. After an offer the server sends blocks, numbered from 0. The caller acknowledges each one at
   once, even if it's a repeat. The server sends a block again until it's acknowledged. An
   acknowledgment counts only if it has a stamp and receipt that came with that block in the last 30
   seconds, and only the first for each block counts.
4. The caller says goodbye when it has every block, or gives up.

An urgent fetch sends an urgent request wherever this says request. The one that starts a download
settles whether it's urgent. A server from before there were urgent requests ignores them.

## Syncing a folder

A run is one download. Its caller sends *asks*, and the server packs its *answers* into blocks, so
that they're paced, acknowledged and sent again just as a file's blocks are. Every block has 1,200
bytes, with zeros after its last answer. A short one would make a line seem faster than it is.

An ask or an answer is a kind (1), a file's number (2), an attempt (1), and its fields. File 0 is the
list, which has each name relative to the folder, with a zero byte after it. Those are files 1, 2 and
so on. An answer repeats its ask's attempt, which the caller raises whenever it starts a file again.

| | Kind | Name | Fields |
|-|-|-|-|
| ask | `O` | offer this file | none |
| ask | `W` | send the whole of what was offered | none |
| ask | `S` | send a span of it | from (8), until (8) |
| ask | `N` | send no more of it | none |
| answer | `o` | offer | the file's size (8), its SHA-256 (32) |
| answer | `p` | piece | its place in the file (8), its size (2), its bytes |
| answer | `c` | changing | none |
| answer | `r` | refusal | code (1) |

1. The caller sends `sync`, and is challenged as above. It repeats that until it gets `heard`.
2. Asks are numbered from 0, and taken only in order. The caller sends each until `heard` covers it,
   and sends an `asks` datagram every second even if it has none.
3. It asks for the list's offer, and then for its bytes. It then asks for each file's offer, and for
   whatever it lacks of that file. Blocks can be used in any order.
4. The answer is `changing` if the file is within five seconds of its last change, or is no longer
   what was offered. The caller then asks for a new offer.
5. A server with nothing to send sends an empty block every second, so each side can tell that the
   other is there. It answers `no such run` if it has restarted or given the caller up, and the caller
   then starts again with a new ticket.
6. The caller says goodbye when it has settled every file, or gives up.
