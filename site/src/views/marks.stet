// The small signs that mean the same on every screen.
import icons { Icon }
import ../rules/basics { JobId }
import ../store

// Each of our shoots has one of six colors, in turn. Outside jobs are all gray, which is 0.
pub fn hue(job: JobId) -> Int {
  ours = store.book.jobs.values().filter(it => not it.is_outside)
  ours.find_where(it => it.id == job).map(index => index % 6 + 1) else 0
}

pub view Rank(rank: Int, is_booked: Bool) {
  <b class="rank">
    if is_booked { <Icon name={icons.check}/> } else { "{rank}" }
  </b>
}
