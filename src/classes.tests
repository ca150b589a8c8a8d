import test_tabs { css }
import server/scenarios
import ./account { joined }
import ./main { play }
import ./people { invited }

with scenarios

test "a teacher starts a class, which no other teacher sees" with test_tabs {
  play(() => {
    tab = invited("rivera", :teacher).0.open_tab("/")
    tab.click("New class")
    tab.type("Class name", "Science 7B")
    tab.click("Start the class")
    expect tab.texts(css("h2")) == ["Science 7B"]
    expect invited("okafor", :teacher).0.send(Server.classes.taught()).is_empty()
  })
}

test "a student can't start a class" with test_tabs {
  play(() => {
    ann = joined("ann")
    expect not ann.open_tab("/").is_visible("New class")
    expect ann.send(Server.classes.start("Mine")) fails e
      and e.message == "Only a teacher can do that."
  })
}
