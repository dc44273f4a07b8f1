// Draws the figures of one layout beside those of an earlier one.
import extra/term_ui as ui
import extra/tui { Run, Style }
import ./costs { Summary }
import ./words

pub fn compare(before: Summary, after: Summary) {
  figure("Longest chain of waiting", F64(before.chain_time), F64(after.chain_time), words.time)
  figure(
    "Recheck per edit, average",
    before.average_recheck_time,
    after.average_recheck_time,
    words.time,
  )
  figure(
    "Files affected, average",
    before.average_affected_count,
    after.average_affected_count,
    count => count.to_fixed(1),
  )
}

fn figure(title: Str, before: F64, after: F64, write: fn(F64) -> Text) {
  var runs: List<Run> = [Run { text: title.pad_end(26) }]
  if after != before { runs.push(Run { text: "{write(before).pad_start(7)} → " }) }
  runs.push(Run { text: write(after).pad_start(7), style: Style { bold: true } })
  if after != before { runs.append([Run { text: "  " }, change(before, after)]) }
  ui.styled_text(runs, wraps: false)
}

pub fn change(before: F64, after: F64) -> Run {
  Run {
    text: words.change(before, after),
    style: Style {
      color: if after < before { :green } else if after > before { :red } else { :usual },
    },
  }
}
