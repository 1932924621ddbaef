import test_tabs { css }
import server/scenarios { anonymous, checkpoint }
import ./account { joined, mailed_code, signed_in }
import ./main { play }
import ./people { invited }
import ./reset
import ./standings

test "everyone starts with 100 points, however they came in" with scenarios, test_tabs {
  play(() => {
    for member in [joined("ann"), invited("bo").0, signed_in("admin")] {
      expect member.open_tab("/").texts(css(".purse")) == ["100 points"]
    }
  })
}

test "resetting a password doesn't bring a second purse" with scenarios {
  play(() => {
    (_, since) = (joined("ann"), checkpoint())
    anonymous().send(Server.reset.send_link("ann@example.com"))
    anonymous().send(Server.reset.set_password(mailed_code("ann", since), "a-password"))
    expect signed_in("ann").send(Server.account.me()).purse == 100
  })
}

test "an invitation brings no purse until it's accepted" with scenarios {
  play(() => {
    (admin, since) = (signed_in("admin"), checkpoint())
    admin.send(Server.people.invite("bo", "bo@example.com", :member))
    expect admin.send(Server.standings.list()).map(it => it.name) == ["Admin"]
    anonymous().send(Server.reset.set_password(mailed_code("bo", since), "a-password"))
    expect admin.send(Server.standings.list()).map(it => it.name) == ["Admin", "bo"]
  })
}
