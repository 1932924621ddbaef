// The board's terms, which the server holds people to and the page explains.

// The points that each member is given when they join.
pub const starting_purse = 100

// How long a question stays open before a moderator may close it.
pub const two_weeks = 24h * 14

// How long before that its undecided backers are reminded.
pub const reminder_lead = 48h

// What one member may have under one question. Its screen loads all of that, and its pledges can
// only be awarded or paid out from there.
pub const max_answers_each = 10
pub const max_comments_each = 100

// Questions, answers and comments together. They're all held in memory, and most can't be deleted.
pub const max_daily_posts = 200

// Each word of a search is looked for in every question.
pub const max_search_length = 200

pub fn in_points(count: Int) -> Text { count.with_noun("point", "points") }
