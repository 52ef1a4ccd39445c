// Every starred moment and how much of it can be used, with what one signature would add.
import ../figures
import ../navigation
import ../rules/clearance { Stretch }
import ../rules/footage { would_free }
import ../rules/highlights { Highlight, highlights_of }
import ../rules/ranking { Lead }
import ../rules/shot_time { time_text }
import ../state
import ../wording { name_of, span_text, verdict }
import ./strip { Span }

pub view Highlights(lead: Lead?) {
  live highlights = figures.reviews.flat_map(highlights_of)

  <section class="panel highlights">
    <header><h2>"Starred moments"</h2></header>
    if @highlights.is_empty() {
      <p class="empty">
        "Nothing is starred yet. Tap “Star this” while a good moment is happening."
      </p>
    } else {
      <Progress lead={lead}/>
    }
    <ul>
      for i, highlight in @highlights key i {
        <li><HighlightRow highlight={highlight} lead={lead}/></li>
      }
    </ul>
  </section>
}

view Progress(lead: Lead?) {
  live (cleared, all) = (figures.totals.cleared.starred, figures.totals.all().starred)
  live gain = lead?.starred else 0

  <div class="progress">
    <p class="headline">
      <strong>{time_text(@cleared)}</strong>" of {time_text(@all)} starred is cleared"
    </p>
    <div class="bar">
      if @cleared > 0 {
        <Span from={0} to={@cleared} length={@all} class="cleared" label="Cleared"/>
      }
      if @gain > 0 {
        <Span
          from={@cleared}
          to={@cleared + @gain}
          length={@all}
          class="freed"
          label="Would be freed"
        />
      }
    </div>
    if lead is some(asked) {
      <p class="forecast">
        <span class="swatch freed"></span>
        "With {name_of(state.shoot.cast, asked.id)}, it would be {time_text(@cleared + @gain)}."
      </p>
    }
  </div>
}

view HighlightRow(highlight: Highlight, lead: Lead?) {
  live star = highlight.star

  <button
    class="plain highlight"
    on.click={navigation.open_shot(highlight.shot_number, at: @star.from)}
  >
    <span class="line">
      <strong>
        if @star.note.is_empty() { "Starred moment" } else { "{@star.note}" }
      </strong>
      <small class="place">"Shot {highlight.shot_number}, {span_text(@star.from, @star.to)}"</small>
    </span>
    <div class="bar" aria-hidden="true">
      for part in highlight.parts {
        <Span
          from={part.from - @star.from}
          to={part.to - @star.from}
          length={highlight.length()}
          class={tone(highlight.shot_number, part, lead)}
          label={verdict(state.shoot.cast, part.blockers, part.is_unwatched)}
        />
      }
    </div>
    <small class="standing">{standing(highlight)}</small>
  </button>
}

fn tone(shot_number: Int, part: Stretch, lead: Lead?) -> Literal {
  if part.is_cleared() { return "cleared" }
  if lead is some(asked) and would_free(state.shoot.cast, shot_number, part, asked.id) {
    "freed"
  } else {
    "blocked"
  }
}

fn standing(highlight: Highlight) -> Text {
  (cleared, length) = (highlight.cleared(), highlight.length())
  if cleared == length { return "All {time_text(length)} cleared" }
  why = verdict(state.shoot.cast, highlight.blockers(), highlight.has_unwatched())
  "{time_text(cleared)} of {time_text(length)} cleared. {why}"
}
