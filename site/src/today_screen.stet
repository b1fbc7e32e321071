// The first screen, which says where a mover is now.
import ../../src/diary
import ./layout { Shell }
import ./start_diary { StartDiary }

view TodayScreen() at "/" in Shell {
  live mine = await Server.diary.mine()

  if @mine is some(mine) { <h1>{mine.stage.title}</h1> } else { <StartDiary/> }
}
