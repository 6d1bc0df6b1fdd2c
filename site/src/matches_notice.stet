// The other cases that may be for the same person.
import ../../src/matches { Matches }

pub view MatchesNotice(matches: Matches) {
  live unlisted = matches.count - matches.listed.size

  <aside class="alert warning matches screen-only" aria-label="Possibly the same person">
    <h2>"Possibly the same person"</h2>
    <ul>
      for row in matches.listed key row.id {
        <li>
          <a href="/cases/{row.id}">"Case {row.number}"</a>
          " · {row.status.label} · Registrar: {row.registrar} · "
          <span>{row.estimate}</span>
        </li>
      }
    </ul>
    if @unlisted > 0 { <p>"and {@unlisted.with_commas()} more"</p> }
  </aside>
}
