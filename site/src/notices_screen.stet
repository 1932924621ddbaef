// What a member has been told.
import locale
import extra/data_table/pagination { Pagination }
import ../../share/links
import ../../src/notices
import ../../src/shown_notice { ShownNotice }
import ./layout { Shell }

view NoticesScreen(edit page: Int = 1) at "/notices" in Shell {
  live found = await Server.notices.list(@page)

  <title>"Notices"</title>
  <header id="inbox-top">
    <hgroup>
      <h1>"Notices"</h1>
      <p>"What has happened to your questions, answers and points."</p>
    </hgroup>
    <button
      disabled={@found.unread == 0}
      on.click={await Server.notices.mark_all_read(@found.drawn)}
    >
      "Mark all read"
    </button>
  </header>
  if @found.notices.is_empty() { <p class="empty">"You have no notices."</p> }
  <ul class="inbox">
    for notice in @found.notices { <NoticeRow notice={notice}/> }
  </ul>
  if @found.page_count > 1 {
    <Pagination
      page={@found.page}
      page_count={@found.page_count}
      on.change={
        @page = value
        Window.scroll_into_view("inbox-top")
      }
    />
  }
}

view NoticeRow(notice: ShownNotice) {
  <li class.unread={not notice.is_read}>
    <a href={links.to_notice(notice.id, notice.question_id, notice.answer)}>
      <span class="about">{notice.title}</span>
      if not notice.is_read { <span class="badge primary">"Unread"</span> }
      <span class="news">{notice.text}</span>
      <small class="muted">{locale.date_time(notice.at)}</small>
    </a>
  </li>
}
