// What has become of each listed file. It prints a line as each is settled.
import printf
import ./listing { Name }
import ./mirror { Checked }

pub type Tally {
  pub readonly unsettled: Set<Name>,
  saved: Size = 0,
  unchanged: Size = 0,
  failed: Size = 0,
  pub readonly listed: ProofOnly<List<Name>>,
  pub readonly checked: ProofOnly<List<Checked>> = proof_only([]),
}
  claim if @failed == 0 {
    every name in @listed {
      @unsettled.has(name) or any file in @checked { file.name == name }
    }
  }

  claim every method { @listed == old @listed }

pub fn Tally.new(names: [Name]) -> Tally {
  Tally { unsettled: Set.of(names), listed: proof_only(names) }
}

pub fn Tally.note_in_place(edit self, file: Checked) {
  settle(edit @unsettled, file.name)
  @checked = proof_only(@checked + [file])
  if file.was_saved { @saved += 1 } else { @unchanged += 1 }
  print("{if file.was_saved { "saved" } else { "unchanged" }} {file.name}")
}

pub fn Tally.note_failure(edit self, name: Name, reason: Str) {
  settle(edit @unsettled, name)
  @failed += 1
  print("failed {name}: {reason}")
}

fn settle(edit unsettled: Set<Name>, name: Name) {
  if not unsettled.swap_remove(name) { panic("a file is settled once") }
}

pub fn Tally.settled(self) -> Int { @saved + @unchanged + @failed }

pub fn Tally.is_all_in_place(self) -> Bool { @unsettled.is_empty() and @failed == 0 }

pub fn Tally.print_totals(self) {
  print("{@saved} saved, {@unchanged} unchanged, {@failed} failed")
}

// The names come from the server, and mustn't add lines or steer the terminal.
fn print(line: Str) { Console.print(printf.replace_control_chars(line)) }
