// The first screen, which says where a mover is now.
import ../../src/diary
import ./layout { Shell }

view TodayScreen() at "/" in Shell {
  live mine = await Server.diary.mine()

  if @mine is some(mine) {
    <h1>{mine.journey.stage.title}</h1>
  } else {
    <p class="empty">"You haven't started a diary yet."</p>
  }
}
