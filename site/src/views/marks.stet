// The small signs that mean the same on every screen.
import icons { Icon }
import ../rules/basics { JobId }
import ../rules/line { Line }
import ../rules/security { Standing, standing_in }
import ../store
import ../words

// Each of our shoots has one of six colors, in turn. Outside jobs are all gray, which is 0.
pub fn hue(job: JobId) -> Int {
  ours = store.book.jobs.values().filter(it => not it.is_outside)
  ours.find_where(it => it.id == job).map(index => index % 6 + 1) else 0
}

// What goes inside an element of the class "hold".
pub view HoldFace(name: Str, rank: Int, standing: Standing, is_challenging: Bool = false) {
  <b class="rank">
    if standing is :booked { <Icon name={icons.check}/> } else { "{rank}" }
  </b>
  <span>{name}</span>
  if standing is :challenged { <Icon name={icons.alarm_clock}/> }
  if is_challenging { <Icon name={icons.zap}/> }
}

pub view LineOfHolds(line: Line) {
  <div class="line">
    for place, hold in line.holds key hold.job {
      standing = standing_in(line, hold.job)
      <div class="hold" data-hue={hue(hold.job)} data-standing={standing}>
        <HoldFace
          name={words.job(store.book, hold.job)}
          rank={place + 1}
          standing={standing}
          is_challenging={line.is_challenged_by(hold.job)}
        />
        <i class="sr-only">{words.standing(standing)}</i>
      </div>
    }
  </div>
}
