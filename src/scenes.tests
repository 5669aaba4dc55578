// What the scenes share: the real server on a simulated network and clock, its files and its desk.
import codec
import file_details
import io
import system { FileTime }
import server/scenarios { TestClient, anonymous, main_host, no_other_programs, write_file }
import ./main as program

const desk_token = "0123456789abcdef0123"

// The server's folder is `files`, and callers reach it at server:8090.
pub fn with_server(
  files: [(Str, Text)],
  other_programs: concurrent fn(Str) -> u8 = no_other_programs,
  scene: fn(),
) {
  scenarios.run(
    program.main,
    settings: [
      "DESK_TOKENS=desk:{desk_token}",
      "serve",
      "--listen=0.0.0.0:8090",
      "--root=files",
      "--desk=127.0.0.1:8090",
    ],
    files: [("files/.keep", "")],
    other_programs: other_programs,
    () => {
      for (name, contents) in files { publish(name, contents) }
      scene()
    },
  )
}

// Renames a file into the served folder, dated this long ago.
pub fn publish(name: Str, contents: Str, age: Duration = 1h) {
  write_file("draft", contents)
  time = FileTime.of(Clock.now() - age)
  main_host().run_function(() => {
    file_details.set_times("draft", time, time)
    top = io.Folder.open_to_edit(".")
    top.make_folders("files/{name}".cut_last('/').0)
    top.rename("draft", "files/{name}")
  })
}

// Writes to a served file as a copy does.
pub fn write_in_place(name: Str, at: Size, piece: Str) {
  main_host().run_function(() => io.open_to_write("files/{name}").write_at(at, piece))
}

// Every block of this is different.
pub fn brochure(blocks: Int, edition: Str = "a") -> Text {
  List.filled_by(blocks, block => "{edition}{block.zero_pad(5)}".repeat(200)).join("")
}

pub fn desk_user(name: Str = "desk", token: Str = desk_token) -> TestClient {
  anonymous().with_header("authorization", "Basic {codec.base64("{name}:{token}")}")
}
