// The people and the set-ups that several features' scenes begin with.
import server/scenarios { TestClient }
import ./account { joined, signed_in }
import ./people { follows, invites }
import ./scenes { asks, backs, purse_of, replies, rewards }

// ## People

pub fn four_members() -> (TestClient, TestClient, TestClient, TestClient) {
  (joined("ann"), joined("bo"), joined("cy"), joined("di"))
}

// Mo and Max.
pub fn moderators() -> (TestClient, TestClient) {
  admin = signed_in("admin")
  for name in ["mo", "max"] {
    expect follows(invites(admin, name, :moderator)) == "accepted"
  }

  (signed_in("mo"), signed_in("max"))
}

// Five members and those two moderators.
pub data Cast {
  ann: TestClient,
  bo: TestClient,
  cy: TestClient,
  di: TestClient,
  ed: TestClient,
  mo: TestClient,
  max: TestClient,
}

pub fn new_cast() -> Cast {
  ((ann, bo, cy, di), ed, (mo, max)) = (four_members(), joined("ed"), moderators())
  Cast { ann, bo, cy, di, ed, mo, max }
}

pub fn Cast.members(self) -> List<TestClient> { [@ann, @bo, @cy, @di, @ed] }
pub fn Cast.purses(self) -> List<Int> { @members().map(member => purse_of(member)) }

// ## Set-ups

// Cy, Di and Ed answer question 1, in that order. Ed is awarded 20, and then Di 10. That leaves 25
// undecided: a third is 8, two thirds are 16, and the last point is Di's, for the earlier answer.
pub fn contested_question() -> Cast {
  cast = new_cast()
  id = asks(cast.ann)
  for author in [cast.cy, cast.di, cast.ed] { replies(author, id) }
  backs(cast.ann, id, 20)
  rewards(cast.ann, id, 3)
  backs(cast.bo, id, 10)
  rewards(cast.bo, id, 2)
  backs(cast.bo, id, 18)
  backs(cast.cy, id, 7)
  cast
}

// Ann has asked question 1, and has a notice for each of its answers.
pub fn ann_with_notices(count: Int) -> TestClient {
  ann = joined("ann")
  id = asks(ann)
  authors = ["bo", "cy", "di"].map(name => joined(name))
  for i in 0..count { replies(authors[i / 10], id) }
  ann
}
