// What the support desk is shown: the groups, the evidence for them, and the recent pauses.
import json { Json }
import ./detective { Verdict }
import ./dispatcher { Dispatcher }
import ./download { DownloadId }
import ./pause { Evidence }
import ./trace

// Six seconds of delays.
pub const slots_shown = 30

pub data Report { groups: List<GroupView> = [], recent_pauses: List<PauseView> = [] }
pub Report is Json { writes_null = true }

// For a run, `file` is the current one, and `files` says how far it has got.
pub data Who { download: Int, address: Text, file: Text, files: Files? = none }

pub data Files { done: Size, listed: Size }

// After a restart, a caller may have done more than are now listed.
pub fn Files.new(done: Size, listed: Size) -> Files { Files { done: min(done, listed), listed } }

// Rates are in bytes a second.
pub data GroupView { allowance: Int, members: List<MemberView> }

pub data MemberView {
  who: Who,
  urgent: Bool,
  percent_sent: Int,  // For a run, it's the share of its files that are done.
  delivered: Int,
  is_paused: Bool,
  delays_ms: List<Int?>,  // for each 200 ms, oldest first, above the lowest of them
  evidence: EvidenceView?,
}

// `paused` and `helped` are downloads' numbers.
pub data EvidenceView {
  paused: Int,
  helped: Int,
  pause_ms: Int,
  match_percent: Int,
  paused_fall_ms: Int,
  helped_fall_ms: Int,
}

pub data PauseView {
  at: Moment,
  paused: Who,
  pause_ms: Int,
  helped: List<Who>,
  not_helped: Int,
  unclear: Int,
}

// The server leaves its latest report here, so that the desk never touches the live state.
pub shared port Board = Latest { publish, latest }

pub data Latest { report: Frozen<Report> = Frozen.of(Report {}) }

pub fn Latest.publish(edit self, take report: Frozen<Report>) { @report = report }

pub fn Latest.latest(self) -> Frozen<Report> { @report }

// The largest groups come first.
pub fn view_groups(
  dispatcher: Dispatcher,
  now: Duration,
  who: fn(DownloadId) -> Who,
) -> List<GroupView> {
  var views = dispatcher.groups.rosters().map((group, members) => GroupView {
    allowance: dispatcher.groups.by_id[group].allowance.rate,
    members: members.sorted_by(id => Int(id)).map(id => view_member(dispatcher, id, who(id), now)),
  })

  views.sort_by(view => (-view.members.size, view.members[0].who.download))
  views
}

fn view_member(dispatcher: Dispatcher, id: DownloadId, take who: Who, now: Duration) -> MemberView {
  download = dispatcher.downloads[id]
  levels = download.trace.levels(trace.slot_at(now) - slots_shown, trace.slot_at(now))
  lowest = levels.filter_map(level => level).min()
  percent_sent = if who.files is some(files) {
    if files.listed == 0 { 0 } else { files.done * 100 / files.listed }
  } else if download.ledger.count == 0 {
    100
  } else {
    download.ledger.first_unsent * 100 / download.ledger.count
  }

  MemberView {
    who,
    urgent: download.is_urgent,
    percent_sent,
    delivered: download.meter.reading.delivered,
    is_paused: dispatcher.paused.has(id),
    delays_ms: levels.map(level => some((Int(try level) - Int(try lowest)) / 1000)),
    evidence: dispatcher.groups.seats[id].evidence.map(evidence => view_evidence(evidence)),
  }
}

fn view_evidence(evidence: Evidence) -> EvidenceView {
  EvidenceView {
    paused: Int(evidence.paused),
    helped: Int(evidence.helped),
    pause_ms: evidence.pause.length().ms(),
    match_percent: evidence.match_percent,
    paused_fall_ms: evidence.paused_fall / 1000,
    helped_fall_ms: evidence.helped_fall / 1000,
  }
}

pub fn view_pause(verdict: Verdict, at: Moment, who: fn(DownloadId) -> Who) -> PauseView {
  PauseView {
    at,
    paused: who(verdict.pause.paused),
    pause_ms: verdict.pause.length().ms(),
    helped: verdict.findings
      .filter(((_, finding)) => finding is :helped(_))
      .map(((id, _)) => who(id)),
    not_helped: verdict.findings.count(((_, finding)) => finding is :not_helped),
    unclear: verdict.findings.count(((_, finding)) => finding is :unclear),
  }
}
