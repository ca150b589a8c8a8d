// How the screens fit on a phone. These run in Chromium, since they need a layout.
import test_tabs { css }
import server/scenarios
import ./classroom { Classroom }
import ./main { play }

test "a long task name doesn't run off a phone's screen" with scenarios, test_tabs {
  play(() => {
    room = Classroom()
    id = room.board()
    room.change(id, plan => plan.tasks[0].title = "Photosynthesis/Respiration/Decomposition")
    tab = room.student("Ann").open_tab("/homework/{id}/0")
    tab.resize(390, 800)
    expect not tab.overflows_horizontally(css("html"))
  })
}
