// The last few days that were sailed to a debrief, newest first, and the best stars of each.
import json { Json }
import ./day { Day }
import ./debrief { Stars }

const most_days = 6

pub data SailedDay { key day: Day, stars: Stars }

pub type RecentDays { pub readonly all: List<SailedDay> }
  claim @all.size <= 6
  // allow(slow-guard): the claim above keeps the list to six days.
  claim every later in 0..@all.size {
    every earlier in 0..later { @all[earlier].day != @all[later].day }
  }

pub RecentDays is Json

pub fn RecentDays.new() -> RecentDays { RecentDays { all: [] } }

pub fn RecentDays.enter(edit self, day: Day, stars: Stars) {
  // It goes to the top with the best of its stars, and the newest five of the others follow.
  spec others = (old @all).filter(it => it.day != day)
  claim @all.size == 1 + min(others.size, 5) and @all[1..] == others[..@all.size - 1]
  claim @all[0].day == day and @all[0].stars >= stars
  claim every before in old @all {
    if before.day == day { @all[0].stars >= before.stars }
  }

  // No day is shown with stars that it didn't earn itself.
  claim every after in @all { after == SailedDay { day, stars } or (old @all).has(after) }

  best = max(stars, @all.first_where(it => it.day == day)?.stars else 0)
  @all.retain(it => it.day != day)
  @all.insert(0, SailedDay { day, stars: best })
  @all.truncate(most_days)
}
