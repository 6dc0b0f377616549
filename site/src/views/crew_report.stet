// The crew's report, which comes below the morning's story.
import ../rules/night { Night }
import ../rules/report { Blame, DreamReport, report_on }

pub view CrewReport(night: Night) {
  live dreams = report_on(night)

  <section class="crew-report" aria-labelledby="crew-report-title">
    <h3 id="crew-report-title">"The crew's report"</h3>
    <ol class="bare dreams">
      for index, entry in @dreams key index { <Entry night={night} index={index} entry={entry}/> }
    </ol>
  </section>
}

view Entry(night: Night, index: Int, entry: DreamReport) {
  live dream = night.dream(index)

  <li class="entry" class.marked={entry.blame is not none}>
    <p class="eyebrow">"Dream {index + 1} · {entry.moves.with_noun("move", "moves")}"</p>
    <h4>{@dream.title}</h4>
    if entry.blame is some(blame) {
      <p class="blame"><b>"The breakthrough was lost here. "</b>{explain(blame)}</p>
    }
    <ul class="bare parts" aria-label="Who played what">
      for at, prop in entry.players key at {
        <li><b>{prop.label}</b>" as {@dream.roles[at].title}"</li>
      }
      if entry.players.is_empty() { <li>"Nobody came on"</li> }
    </ul>
    <ul class="bare memories" aria-label="Memories stirred">
      for prop in entry.stirred {
        memory = night.sleeper.memory(prop)
        <li data-feeling={memory.feeling.name}><b>{memory.title}</b>" ({memory.feeling.name})"</li>
      }
      if entry.stirred.is_empty() { <li>"Nothing stirred"</li> }
    </ul>
  </li>
}

table explain(blame: Blame) -> Str {
  :stirred_dread => "This dream stirred dread."
  :left_no_way   => "This dream left no way to finish."
}
