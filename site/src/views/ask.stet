// The screen for the last minutes on location: whom to approach, and what that would free.
import ../figures
import ../rules/cast { Subject, SubjectId }
import ../rules/ranking { Lead, Share }
import ../rules/shot_time { time_text }
import ../state
import ../wording { names_of, shots_text }
import ./highlights { Highlights }
import ./permission { PermissionMenu }

const most_shares = 3

live unconfirmed_shots =
  figures.shots.filter(it => not it.unwatched.is_empty()).map(it => it.number)

pub view AskScreen() {
  var pointed_at: SubjectId? = none

  live previewed =
    figures.leads.first_where(lead => lead.id == @pointed_at) else figures.leads.first()

  <div class="ask">
    <section class="panel">
      <header>
        <h2>"Before you leave"</h2>
        <small class="muted">"Ranked by the starred footage that each would free"</small>
      </header>
      if not @unconfirmed_shots.is_empty() {
        <p class="alert warning unconfirmed">
          "There’s unconfirmed time in {shots_text(@unconfirmed_shots)}. It wasn’t watched, so no signature frees it until you confirm it on Shots."
        </p>
      }
      if figures.leads.is_empty() { <p class="empty">{nobody_to_ask()}</p> }
      <ol class="leads" tabindex="-1">
        for lead in figures.leads {
          <LeadCard
            lead={lead}
            class.is-previewed={lead.id == @previewed?.id}
            on.pointerenter={@pointed_at = lead.id}
            on.focusin={@pointed_at = lead.id}
          />
        }
      </ol>
      <Refusals/>
    </section>
    <Highlights lead={@previewed}/>
  </div>
}

fn nobody_to_ask() -> Str {
  if figures.reviews.is_empty() {
    return "Nobody to ask yet. Log a shot, and star its best moments."
  }

  if figures.totals.blocked.seconds == 0 { return "Every second is cleared. That’s a wrap." }
  if not @unconfirmed_shots.is_empty() { return "Nobody is left to ask." }
  "Nobody is left to ask. What’s still blocked was refused."
}

view LeadCard(lead: Lead, ...li) {
  subject = state.shoot.cast.get(lead.id) else return

  <li class="lead" ...>
    <span class="place" aria-hidden="true"></span>
    <div class="about">
      <h3>{subject.name}" "<small>{subject.description}</small></h3>
      <p class="request">"{request(subject)} {gain_text(lead)}"</p>
      for share in lead.shares[..min(lead.shares.size, most_shares)] key share.others {
        <p class="share">{share_text(share)}</p>
      }
      <PermissionMenu id={lead.id} subject={subject}/>
    </div>
    <p class="gain" class.is-nothing={lead.starred == 0}>
      <strong>"+{time_text(lead.starred)}"</strong>" starred"
    </p>
  </li>
}

fn request(subject: Subject) -> Str {
  if subject.kind == :music { return "Get it approved." }
  match subject.permission {
    :voice_only => "Ask to add picture."
    :picture_only => "Ask to add voice."
    else => "Ask for a release."
  }
}

fn gain_text(lead: Lead) -> Text {
  if lead.seconds == 0 {
    "That frees nothing by itself."
  } else {
    "That frees {time_text(lead.seconds)} in all."
  }
}

fn share_text(share: Share) -> Text {
  "+{time_text(share.starred)} starred together with {names_of(state.shoot.cast, share.others)}"
}

view Refusals() {
  live cast = state.shoot.cast
  live refused = @cast.keys().filter(id => @cast[id].permission.refuses_all)

  if not @refused.is_empty() {
    <p class="refusals muted">
      "Left off the list, as the answer was no: {names_of(@cast, @refused)}."
    </p>
  }
}
