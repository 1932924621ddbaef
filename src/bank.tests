import test_tabs { css }
import server/scenarios
import ./account { joined, signed_in }
import ./main { play }
import ./people { follows, invited, invites, reset_code }
import ./standings

test "everyone starts with 100 points, however they came in" with scenarios, test_tabs {
  play(() => {
    for member in [joined("ann"), invited("bo").0, signed_in("admin")] {
      expect member.open_tab("/").texts(css(".purse")) == ["100 points"]
    }
  })
}

test "resetting a password doesn't bring a second purse" with scenarios {
  play(() => {
    _ = joined("ann")
    expect follows(reset_code("ann")) == "accepted"
    expect signed_in("ann").send(Server.account.me()).purse == 100
  })
}

test "an invitation brings no purse until it's accepted" with scenarios {
  play(() => {
    admin = signed_in("admin")
    code = invites(admin, "bo")
    expect admin.send(Server.standings.list()).map(it => it.name) == ["Admin"]
    expect follows(code) == "accepted"
    expect admin.send(Server.standings.list()).map(it => it.name) == ["Admin", "bo"]
  })
}
