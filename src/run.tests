import io
import system { FakeDisk }
import tasks

with Fs, Disk, FileInfo, FileControl = FakeDisk.new()

type Rig { run: Run, catalog: Catalog }

// The files are named 1, 2 and so on, as they're numbered.
fn Rig.new(files: [Text]) -> Rig {
  io.make_folders("files")
  for at, contents in files { io.save("files/{at + 1}", contents) }
  _ = tasks.sleep(6s)
  Rig { run: Run("", 0s), catalog: Catalog("files") }
}

fn Rig.ask(edit self, file: Int, wish: wire.Wish) {
  @run.hear(@run.asks_heard, [Ask { tag: Tag { file: u16(file), attempt: 7 }, wish }])
}

// Returns what's in the next blocks.
fn Rig.news(edit self, blocks: Int = 1000) -> List<News> {
  while @run.prepare(edit @catalog, 0s) {}
  first = @run.blocks_made
  while @run.blocks_made < first + blocks and @run.pack(@catalog, 0, 1, 0s) > 0 {}
  List
    .filled_by(@run.blocks_made - first, at => wire.unpack(@run.block(first + at)))
    .flat_map(answers => answers.map(answer => copy answer.news))
}

fn offer_of(contents: Str) -> News {
  :offer(Offer { size: contents.size, digest: sha256.sha256(contents) })
}

fn piece(at: Size, text: Str) -> News { :piece(at, wire.Piece(copy text.bytes)) }

test "the list and the files are offered, and then sent whole or in part" {
  var rig = Rig(["summer", "winter"])
  for file in 0..4 { rig.ask(file, :offer) }
  expect rig.news()
    == [offer_of("1\02\0"), offer_of("summer"), offer_of("winter"), :refusal(:not_found)]

  rig.ask(0, :whole)
  rig.ask(2, :span(Span { from: 1, until: 3 }))
  rig.ask(1, :whole)
  expect rig.news() == [piece(0, "1\02\0"), piece(1, "in"), piece(0, "summer")]
  expect rig.run.blocks_made == 2
}

test "a file that has just changed holds up no other" {
  var rig = Rig(["summer", "winter"])
  io.save("files/1", "spring")
  for file in 1..=2 { rig.ask(file, :offer) }
  expect rig.news() == [:changing, offer_of("winter")]
}

test "a file isn't sent unless it's still as it was offered" {
  var rig = Rig(["replaced", "removed", "dropped", "short", "never offered"])
  for file in 1..=4 { rig.ask(file, :offer) }
  _ = rig.news()
  io.save("files/1", "new")
  io.remove("files/2")
  for file in [1, 2, 3, 5] { rig.ask(file, :whole) }
  rig.ask(3, :no_more)
  rig.ask(4, :span(Span { from: 0, until: 6 }))
  expect rig.news() == [:changing, :refusal(:not_found), :changing, :changing, :changing]
}

test "a file that's being sent outlasts a new edition, but not a write in place" {
  var rig = Rig(["x".repeat(1190)])
  rig.ask(1, :offer)
  _ = rig.news()
  rig.ask(1, :whole)
  expect rig.news(blocks: 1) == [piece(0, "x".repeat(1186))]
  if each(true, false) {
    io.save("files/1", "new")
    expect rig.news() == [piece(1186, "xxxx")]
  } else {
    io.open_to_write("files/1").write_at(0, "y")
    expect rig.news() == [:refusal(:unreadable)]
  }
}

test "asks are taken once each and in order, and only so many wait" {
  var rig = Rig([])
  asks = List.filled(3, Ask { tag: Tag { file: 0, attempt: 0 }, wish: :offer })
  for (first, heard) in [(1, 0), (0, 3), (0, 3), (2, 5), (6, 5)] {
    rig.run.hear(first, asks)
    expect rig.run.asks_heard == heard
  }

  for _ in 0..20_000 { rig.run.hear(rig.run.asks_heard, asks) }
  expect rig.run.asks_heard == max_backlog
}

test "an idle run makes a block a second, unless one is waiting" {
  var rig = Rig([])
  made = [999ms, 1s, 1500ms, 2s].map(now => rig.run.pack(rig.catalog, 0, 10, now))
  expect made == [0, 1, 0, 1] and rig.run.pack(rig.catalog, 1, 10, 1m) == 0
}

type Small = Size where it <= 3000
type Number = u16 where it <= 3
type Step = ask(Number, wire.Wish) | span(Number, Small, Small) | rewrite(Number, Small) | pack

test "whatever is asked, a piece is of the edition that was last offered" (steps: List<Step>) {
  var rig = Rig(["", "ab".repeat(1000)]), editions = Map<[u8; 32], Text>()
  var latest = Map<u16, Text>.of_pairs([(0, "1\02\0")])
  for text in ["", "ab".repeat(1000), "1\02\0"] { editions[sha256.sha256(text)] = text }
  for at, step in steps + [:pack] {
    match step {
      :ask(file, wish) => rig.ask(file, wish)
      :span(file, from, size) => rig.ask(file, :span(Span { from, until: from + size + 1 }))
      :rewrite(file, size) => if rig.run.names().size == 2 {
        text = "{at}.".repeat(size).first_bytes(size)
        editions[sha256.sha256(text)] = text
        io.save("files/{file}", text)
        _ = tasks.sleep(6s)
      }
      :pack => {
        first = rig.run.blocks_made
        _ = rig.news()
        for number in first..rig.run.blocks_made {
          for answer in wire.unpack(rig.run.block(number)) {
            if answer.news is :offer(offer) { latest[answer.tag.file] = editions[offer.digest] }
            if answer.news is :piece(from, bytes) {
              expect latest[answer.tag.file].bytes[from..].starts_with(bytes)
            }
          }
        }
      }
    }
  }
}
