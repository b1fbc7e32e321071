import test_tabs
import server/scenarios { anonymous }
import ./account { joined }
import ./main { play }

test "a newcomer has no diary, and a visitor can't ask" with scenarios, test_tabs {
  play(() => {
    expect joined("ann").open_tab("/").is_visible("You haven't started a diary yet.")
    expect anonymous().send(Server.diary.mine()) fails e and e.kind is :signed_out
  })
}
