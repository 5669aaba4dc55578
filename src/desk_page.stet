// The report as a web page.
import markup
import ./report { EvidenceView, GroupView, MemberView, PauseView, Report, Who }

const style: Html = embed "desk_style.html"
const colors = 6

// A chart is at least this high, so that steady delays look steady.
const min_chart_ms = 20

pub fn render(shown: Report) -> Html {
  downloads = shown.groups.sum(group => Int(group.members.size))
  groups = shown.groups.map(group => render_group(group))
  """
    <!doctype html>
    <html lang="en">
    <meta charset="utf-8">
    <meta name="viewport" content="width=device-width">
    <meta http-equiv="refresh" content="3">
    <title>Who shares this line</title>
    {style}
    <h1>Who shares this line</h1>
    <p class="summary">{downloads.with_noun("download", "downloads")} in {shown.groups.size.with_noun("group", "groups")}</p>
    {groups}
    {render_pauses(shown.recent_pauses)}
    </html>
    """
}

fn render_group(group: GroupView) -> Html {
  size = group.members.size
  title = if size == 1 { "Not known to share a line" } else { "{size} downloads share a line" }
  rows = List.filled_by(size, at => render_member(group.members[at], at % colors))
  """
    <section>
    <h2>{title} <small>allowance {megabits(group.allowance)}</small></h2>
    {render_chart(group.members)}
    <table>
    <tr><th>Caller</th><th>File</th><th>Sent</th><th>Speed</th><th>Evidence</th></tr>
    {rows}
    </table>
    </section>
    """
}

fn render_member(member: MemberView, color: Int) -> Html {
  speed: Text = if member.is_paused { "paused" } else { megabits(member.delivered) }
  evidence = member.evidence.map(each => explain(each)) else "None"
  sent: Text = if member.who.files is some(files) {
    "{files.done} of {files.listed.with_noun("file", "files")} done"
  } else {
    "{member.percent_sent}%"
  }

  mark: Html = if member.urgent { " <strong>urgent</strong>" } else { "" }
  """
    <tr><td class="c{color}">{label(member.who)}{mark}</td><td>{member.who.file}</td>
    <td>{sent}</td><td>{speed}</td><td>{evidence}</td></tr>
    """
}

fn explain(evidence: EvidenceView) -> Text {
  EvidenceView { paused, helped, pause_ms, match_percent, paused_fall_ms, helped_fall_ms } =
    evidence
  "The delays of #{paused} and #{helped} matched {match_percent}%. Pausing #{paused} for {pause_ms} ms "
    + "cut them by {paused_fall_ms} and {helped_fall_ms} ms."
}

// Draws the members' delays on top of each other, where a shared queue shows as one shape.
fn render_chart(members: [MemberView]) -> Html {
  height = (
    members.flat_map(member => member.delays_ms.filter_map(delay => delay)) + [min_chart_ms]
  ).max() else panic("the list isn't empty")
  paths =
    List.filled_by(members.size, at => render_path(members[at].delays_ms, at % colors, height))
  """
    <figure>
    <svg viewBox="0 0 {report.slots_shown - 1} {height}" preserveAspectRatio="none" role="img" aria-label="Recent delays">{paths}</svg>
    <figcaption>Rises and falls in delay over the last 6 seconds, on a scale of {height} ms</figcaption>
    </figure>
    """
}

// The line breaks where nothing was acknowledged, as during a pause.
fn render_path(delays_ms: [Int?], color: Int, height: Int) -> Html {
  var steps = ""
  for slot, delay in delays_ms {
    ms = delay else continue
    is_joined = slot > 0 and delays_ms[slot - 1] is not none
    steps.add("{if is_joined { "L" } else { "M" }}{slot} {height - ms}")
  }

  "<path class='c{color}' d='{steps}'/>"
}

fn render_pauses(pauses: [PauseView]) -> Html {
  if pauses.is_empty() { return "" }
  rows = pauses.map(pause => render_pause(pause))
  """
    <section>
    <h2>Recent pauses</h2>
    <table>
    <tr><th>When</th><th>Paused</th><th>For</th><th>Not helped</th><th>Unclear</th><th>Helped</th></tr>
    {rows}
    </table>
    </section>
    """
}

fn render_pause(pause: PauseView) -> Html {
  helped: Text = if pause.helped.is_empty() {
    "Nobody"
  } else {
    pause.helped.map(who => label(who)).join(", ")
  }

  """
    <tr><td>{Moment.from_seconds(pause.at.seconds())}</td><td>{label(pause.paused)}</td><td>{pause.pause_ms} ms</td>
    <td>{pause.not_helped}</td><td>{pause.unclear}</td><td>{helped}</td></tr>
    """
}

fn label(who: Who) -> Text { "#{who.download} {who.address}" }

fn megabits(bytes_a_second: Int) -> Text {
  "{(F64(bytes_a_second) / 125_000.0).to_fixed(2)} Mbit/s"
}

test "the page explains the evidence, breaks the line at a pause, and escapes a file's name" {
  member = MemberView {
    who: Who { download: 4, address: "10.0.0.1:500", file: "<b>.pdf" },
    urgent: false,
    percent_sent: 50,
    delivered: 125_000,
    is_paused: false,
    delays_ms: [50, 60, none, 0, 5],
    evidence: EvidenceView {
      paused: 4,
      helped: 7,
      pause_ms: 200,
      match_percent: 98,
      paused_fall_ms: 52,
      helped_fall_ms: 51,
    },
  }

  page = render(Report { groups: [GroupView { allowance: 250_000, members: [member, member] }] })
  for expected in [
    "2 downloads share a line",
    "allowance 2.00 Mbit/s",
    "The delays of #4 and #7 matched 98%. Pausing #4 for 200 ms cut them by 52 and 51 ms.",
    "M0 10L1 0M3 60L4 55",
    "&lt;b&gt;.pdf",
  ] {
    expect page.text().contains(expected)
  }
}
