// The small signs that mean the same on every screen.
import icons { Icon }
import ../rules/basics { JobId }
import ../rules/line { Line }
import ../rules/security { Security, Standing, Verdict, standing_in }
import ../store
import ../words

// Each of our shoots has one of six colors, in turn. Outside jobs are all gray, which is 0.
pub fn hue(job: JobId) -> Int {
  ours = store.book.jobs.values().filter(it => not it.is_outside)
  ours.find_where(it => it.id == job).map(index => index % 6 + 1) else 0
}

// What goes inside an element of the class "hold".
pub view HoldFace(name: Str, rank: Int, standing: Standing, is_challenging: Bool = false) {
  <b class="rank">
    if standing is :booked { <Icon name={icons.check}/> } else { "{rank}" }
  </b>
  <span>{name}</span>
  if standing is :challenged { <Icon name={icons.alarm_clock}/> }
  if is_challenging { <Icon name={icons.zap}/> }
}

pub view LineOfHolds(line: Line) {
  <div class="line">
    for place, hold in line.holds key hold.job {
      standing = standing_in(line, hold.job)
      <div class="hold" data-hue={hue(hold.job)} data-standing={standing}>
        <HoldFace
          name={words.job(store.book, hold.job)}
          rank={place + 1}
          standing={standing}
          is_challenging={line.is_challenged_by(hold.job)}
        />
        <i class="sr-only">{words.standing(standing)}</i>
      </div>
    }
  </div>
}

table verdict_style(verdict: Verdict) -> (Str, Literal) {
  :no_roles => ("No roles yet", "badge")
  :short    => ("Short of crew", "badge danger")
  :at_risk  => ("At risk", "badge warning")
  :held     => ("Ready to book", "badge success")
  :locked   => ("Fully booked", "badge success")
}

pub view VerdictBadge(verdict: Verdict) {
  (label, classes) = verdict_style(verdict)

  <span class="verdict"><span class={classes}>{label}</span></span>
}

// It has a segment for each role, with the safest first.
pub view Meter(security: Security) {
  if security.standings.is_empty() { return }
  <div class="meter">
    <div aria-hidden="true">
      for i, standing in security.standings.sorted_by(it => -Int(it)) key i {
        <i data-standing={standing}></i>
      }
    </div>
    <small>
      "{security.secure_count()} of {security.standings.size.with_noun("role", "roles")} secure"
    </small>
  </div>
}
