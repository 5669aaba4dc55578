# The protocol

Every datagram is a kind (1 byte), a ticket (8), its fields, and the CRC-32C of all that (4).
Numbers are big-endian. The ticket is a random number that the caller picks for one download. A
datagram that's damaged or malformed is ignored.

| From | Kind | Name | Fields, with their sizes in bytes |
|-|-|-|-|
| caller | `Q` | request | token (8), the file's name in UTF-8 (the rest) |
| caller | `A` | ack | block number (8), the block's stamp (4) and receipt (7), the caller's stamp on receiving it (4) |
| caller | `G` | goodbye | none |
| server | `c` | challenge | token (8) |
| server | `p` | preparing | none |
| server | `o` | offer | the file's size (8), its SHA-256 (32) |
| server | `b` | block | number (8), stamp (4), receipt (7), bytes (1,200, or fewer in the last block) |
| server | `r` | refusal | code (1): 1 for no such file, 2 for unreadable or changed, 3 for busy |

A stamp is a steady clock's reading in microseconds, modulo 2^32. It may start anywhere.

A receipt is a number that only the server can work out. It's different for each download, block and
stamp. The largest datagram is 1,232 bytes, which fits any IPv6 path.

Before there were receipts, a request's kind was `R`. That's now ignored, so an older `fetch` fails.

1. The caller sends a request with any token, and gets a challenge. It repeats the request with the
   challenge's token, which works from that address and port for one to two minutes.
2. It goes on repeating the request until it gets an offer or a refusal. The answer is `preparing`
   while the file's time of last change is within five seconds of the server's clock, and then while
   the server works out its digest.
3. After an offer the server sends blocks, numbered from 0. The caller acknowledges each one at
   once, even if it's a repeat. The server sends a block again until it's acknowledged. An
   acknowledgment counts only if it has a stamp and receipt that came with that block in the last 30
   seconds, and only the first for each block counts.
4. The caller says goodbye when it has every block, or gives up.
