// Shows the proof, once the pick has been graded.
import ./chart { Thump }
import ./fact { thinned }
import ./game { Ending }
import ./names { name }
import ./stallholder
import ./why_melon

// A paragraph that lists the pairs of these thumps, or nothing if there are none.
fn pairs_paragraph(heading: Str, thumps: [Thump]) -> Text {
  if thumps.is_empty() { return "" }
  pairs = thumps.map(thump => "{name(thump.first)}{name(thump.second)}")
  "\n\n{heading}" + pairs.chunks(20).map(row => "\n  {row.join(" ")}").join("")
}

fn spare_thumps(ending: Ending) -> Text {
  kept = thinned(ending.chart, :middle(ending.pick))
  dropped = ending.chart.thumps.filter(thump => not kept.thumps.has(thump))
  pairs_paragraph("This proof didn't need:", dropped)
}

fn missing_thumps(ending: Ending) -> Text {
  finished = stallholder.finish_the_job(ending)
  pairs_paragraph("The stallholder finishes the job:", finished.thumps[ending.chart.thumps.size..])
    + "\n\n{why_melon.explain(finished, ending.pile.middle)}"
}

pub fn paragraphs(ending: Ending) -> Text {
  why_melon.explain(ending.chart, ending.pick) + match ending.grade {
    :proved => spare_thumps(ending)
    :lucky(_) | :wrong => missing_thumps(ending)
  }
}

test "pairs go twenty to a row" {
  thumps = List.filled_by(21, i => Thump { first: i + 1, second: 0, sound: :higher })
  row = "BA CA DA EA FA GA HA IA JA KA LA MA NA OA PA QA RA SA TA UA"
  expect pairs_paragraph("These:", thumps[..20]) == "\n\nThese:\n  {row}"
  expect pairs_paragraph("These:", thumps) == "\n\nThese:\n  {row}\n  VA"
}
