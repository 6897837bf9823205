import test_tabs { css }
import server/scenarios
import ./account { joined, signed_in }
import ./main { play }
import ./people { invited }

pub fn added_home(name: Str) -> Text {
  signed_in("admin").send(Server.homes.add(HomeDetails { name }))
}

test "the office adds homes, which are listed by name" with scenarios, test_tabs {
  play(() => {
    tab = signed_in("admin").open_tab("/")
    expect tab.is_visible("The office hasn't added any homes yet.")
    for name in ["Villa 10", "Villa 9", "annex"] {
      tab.click("Add a home")
      tab.type("Name", name)
      tab.click("Add home")
    }

    expect tab.texts(css("tbody tr > :first-child")) == ["annex", "Villa 9", "Villa 10"]
  })
}

test "two homes can't have the same name" with scenarios {
  play(() => {
    _ = added_home("The Lodge")
    expect added_home("the lodge ") fails e and e.message == "Another home has that name."
  })
}

test "only the office adds a home, and a resident can't list them" with scenarios {
  play(() => {
    (ann, (hal, _)) = (joined("ann"), invited("hal", :handyman))
    adding = Server.homes.add(HomeDetails { name: "Lodge" })
    expect hal.send(adding) fails e and e.message == "Only the office can do that."
    expect ann.send(Server.homes.list()) fails e and e.kind is :forbidden
    expect hal.send(Server.homes.list()).is_empty()
  })
}
