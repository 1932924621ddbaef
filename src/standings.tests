import test_tabs { css }
import server/scenarios { wait }
import ../share/terms { two_weeks }
import ./account { signed_in }
import ./casts { contested_question }
import ./main { play }
import ./scenes { asks, backs, closes, column, replies }

test "members are ranked by what they've won, which a returned pledge isn't"
    with scenarios, test_tabs {
  play(() => {
    (cast, admin) = (contested_question(), signed_in("admin"))
    bees = asks(cast.di, "Bees")
    replies(cast.di, bees)
    backs(cast.di, bees, 50)
    wait(two_weeks)
    for id in [1, bees] { closes(admin, id) }

    tab = cast.ann.open_tab("/members")
    expect tab.texts(css(".full-name")) == ["ed", "di", "Admin", "ann", "bo", "cy", "max", "mo"]
    expect column(tab, 2) == ["36", "19", "0", "0", "0", "0", "0", "0"]
    expect column(tab, 3) == ["1", "1", "0", "0", "0", "0", "0", "0"]
    expect column(tab, 4) == ["1", "2", "0", "0", "0", "1", "0", "0"]

    tab.click(css(".full-name", text: "di"))
    expect tab.texts(css(".stats dd")) == ["19", "1", "2", "1"]
    expect tab.texts(css(".answered li")) == ["Why does my kiln stall? Won 19", "Bees"]
    expect tab.texts(css(".asked li")) == ["Bees"]

    tab.visit("/members/nobody")
    expect tab.is_visible("There's no such member.")
  })
}
