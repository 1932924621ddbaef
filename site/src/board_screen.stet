// The first screen. What's chosen on it is kept in the address.
import icons { Icon }
import extra/data_table/pagination { Pagination }
import widgets/tabs
import ../../share/terms { max_search_length }
import ../../src/board { Filter, Order, Search, Shelf }
import ../../src/purse
import ../../src/topics { TopicCount }
import ./close_all { CloseAllButton }
import ./layout { Shell }
import ./post_parts { TopicLink }
import ./purse_screen { OpenPledges }
import ./question_row { QuestionRow }
import ./welcome { HowItWorks }

table shelf_label(shelf: Shelf) -> Str {
  :open       => "Open"
  :unanswered => "Unanswered"
  :due        => "Due to close"
  :closed     => "Closed"
}

table when_empty(shelf: Shelf) -> Str {
  :open       => "There are no open questions. What are you stuck on?"
  :unanswered => "No question is waiting for its first answer."
  :due        => "No open question has had its two weeks."
  :closed     => "No question has been closed yet."
}

view BoardScreen(
  edit show: Shelf = :open,
  edit order: Order = :reward,
  edit search: Search = "",
  edit topic: Text = "",
  edit page: Int = 1,
) at "/" in Shell {
  live found = await Server.board.list(Filter {
    shelf: @show,
    order: @order,
    search: @search,
    topic: @topic,
    page: @page,
  })

  live in_use = await Server.topics.list()
  live pledges = await Server.purse.open_pledges()

  <header>
    <hgroup>
      <h1>"Questions"</h1>
      <p>"Answer one to win its points, or add yours to one that you need answered."</p>
    </hgroup>
    <a class="button primary" href="/ask"><Icon name={icons.plus}/>"Ask a question"</a>
  </header>
  <div class="with-aside">
    <div class="stack">
      <div class="finder">
        <input
          type="search"
          aria-label="Search"
          placeholder="Search questions"
          maxlength={max_search_length}
          value={edit @search}
          on.input={@page = 1}
        />
        <select aria-label="Order" value={edit @order} on.change={@page = 1}>
          <option value="reward">"Largest reward"</option>
          <option value="newest">"Newest"</option>
          <option value="oldest">"Oldest"</option>
        </select>
      </div>
      if not @topic.is_empty() {
        <p class="row">
          <span>"Questions about " <b>{@topic}</b></span>
          <button class="link" on.click={(@topic, @page) = ("", 1)}>"Show all topics"</button>
        </p>
      }
      <tabs.Tabs
        id="shelves"
        aria-label="Questions to show"
        items={Shelf.all}
        selected={@show}
        on.select={(@show, @page) = (value, 1)}
      >
        view label(shelf) {
          "{shelf_label(shelf)} " <small class="muted">"{@found.counts[Int(shelf)]}"</small>
        }
      </tabs.Tabs>
      <tabs.Panel id="shelves">
        <CloseAllButton is_offered={@found.may_close_all} search={@search} topic={@topic}/>
        if @found.cards.is_empty() {
          <p class="empty">
            if @search.is_blank() and @topic.is_empty() {
              {when_empty(@show)}
            } else {
              "Nothing here matches."
            }
          </p>
        }
        <ul class="questions">
          for card in @found.cards { <QuestionRow card={card}/> }
        </ul>
      </tabs.Panel>
      if @found.page_count > 1 {
        <Pagination
          page={@found.page}
          page_count={@found.page_count}
          on.change={
            @page = value
            Window.scroll_into_view("shelves")
          }
        />
      }
    </div>
    <aside class="stack">
      if not @pledges.is_empty() {
        <div class="card">
          <h2 class="eyebrow">"Yours to award"</h2><OpenPledges pledges={@pledges}/>
        </div>
      }
      if not @in_use.is_empty() { <CommonTopics counts={@in_use[..min(@in_use.size, 16)]}/> }
      <div class="card stack"><h2 class="eyebrow">"How it works"</h2><HowItWorks/></div>
    </aside>
  </div>
}

view CommonTopics(counts: [TopicCount]) {
  <div class="card stack">
    <h2 class="eyebrow">"Topics"</h2>
    <p class="labels">
      for used in counts {
        <TopicLink topic={used.topic}>" " <span class="muted">"{used.count}"</span></TopicLink>
      }
    </p>
  </div>
}
