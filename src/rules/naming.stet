// The rules on members' names, and on names and titles in which nothing shows.
import server/saved_state { Tx }
import ../names { shows_something }
import ../roles { Role }
import ../state { State }
import ./posting { question_words }

pub fn check(before: State, after: State, edit tx: Tx) {
  kept_names_their_own = tx.keeps_rule(
    "only a moderator can set someone else's name",
    names_are_their_own(before, after, tx),
  )
  proved require kept_names_their_own

  kept_names_fixed =
    tx.keeps_rule("a member's name never changes", members_keep_their_names(before, after))
  proved require kept_names_fixed

  kept_names_distinct = tx.keeps_rule(
    "nobody joins or is invited under another account's name",
    new_names_are_distinct(before, after, tx),
  )
  proved require kept_names_distinct

  kept_names_visible = tx.keeps_rule(
    "something shows in each new name and title",
    new_names_and_titles_show(before, after),
  )
  proved require kept_names_visible
}

fn names_are_their_own(before: State, after: State, tx: Tx) -> Bool {
  roles.can_moderate(tx.role)
    or after.names.all_changes(before.names, (id, _, _) => id == tx.user_id)
}

// Just those who have joined have a purse. Anyone else's name can still be corrected or withdrawn.
fn members_keep_their_names(before: State, after: State) -> Bool {
  after.names.all_changes(before.names, (id, old_name, _) => {
    old_name is none or not before.purses.has(id)
  })
}

// Someone joins when their purse is opened, which is later than their naming if they were invited.
fn new_names_are_distinct(before: State, after: State, tx: Tx) -> Bool {
  if adds_admin_from_settings(before, tx) { return true }
  after.names.all_changes(before.names, (id, _, _) => not after.has_namesake(id))
    and after.purses.all_changes(before.purses, (id, old_purse, _) => {
      old_purse is not none or not after.has_namesake(id)
    })
}

// That change is made as the new admin, who has no name yet. In any other change, an admin has one.
internal fn adds_admin_from_settings(before: State, tx: Tx) -> Bool {
  tx.role == Role.admin.rank() and not before.names.has(tx.user_id)
}

// A title that was saved earlier can stay through a rewording, and be hidden and restored.
fn new_names_and_titles_show(before: State, after: State) -> Bool {
  after.names.all_new_values(before.names, name => name, name => shows_something(name))
    and after.questions.all_changes(before.questions, (id, old_question, new_question) => {
      title = new_question?.wording.title else return true
      title == old_question?.wording.title
        or question_words(after, id) == question_words(before, id)
        or shows_something(title)
    })
}
