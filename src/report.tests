import ./agency { Agency, Line }

fn who(id: DownloadId) -> Who {
  Who { download: Int(id), address: "10.0.0.1:{Int(id)}", file: "spain.pdf" }
}

test "the report has each group with its evidence" {
  var agency = Agency([Line { kilobits: 2_000 }, Line { kilobits: 8_000 }])
  agency.start(0, 1)
  agency.start(1, 2)
  agency.run(15s)
  [pair, single] = view_groups(agency.dispatcher, agency.now, who)[..] else panic("not two groups")

  expect pair.members.map(member => member.who.download) == [2, 3]
  expect 800_000 < pair.allowance < 1_300_000
  evidence = pair.members[0].evidence else panic("no evidence")
  expect [evidence.paused, evidence.helped].sorted()[..] == [2, 3]
  expect evidence.match_percent > 90
    and evidence.paused_fall_ms > 30
    and evidence.helped_fall_ms > 30

  [alone] = single.members[..] else panic("not alone")
  expect alone.evidence is none and alone.delays_ms.size == slots_shown and alone.delays_ms.has(0)
}
