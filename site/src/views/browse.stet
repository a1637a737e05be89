// The first screen, which lists the shows.
import ../directory
import ../mine
import ../rules/search { Search, Shelf, Sort }
import ./card { Card }
import ./layout { Layout }
import ./strip { Legend }

// The filters are in the address, so Back and a shared link keep them.
pub view Browse(
  edit shelf: Shelf = :any,
  edit q: Text = "",
  edit anywhere: Bool = false,
  edit soon: Bool = false,
  edit sort: Sort = :featured,
) at "/" in Layout {
  live search = Search { shelf: @shelf, text: @q, starts_anywhere: @anywhere, within_a_year: @soon }
  live found = @search.results(directory.shows, @sort, mine.profile)

  <title>"Podcasts by Their Habits"</title>
  <hgroup>
    <h1>"It says “weekly.” " <em>"Is it?"</em></h1>
    <p>
      "This directory reads what each show has actually released, to find its real rhythm, "
      "whether it's resting or gone, and how long you'd need to catch up."
    </p>
  </hgroup>
  <Shelves search={@search} on.choose={@shelf = value}/>
  <div class="filters">
    <input type="search" aria-label="Search" placeholder="Name or subject" value={edit @q}/>
    <label><input type="checkbox" checked={edit @anywhere}/>"Start anywhere"</label>
    <label><input type="checkbox" checked={edit @soon}/>"Catch up within a year"</label>
    <select aria-label="Sort by" value={edit @sort}>
      for choice in Sort.all { <option value={choice.name}>{choice.label}</option> }
    </select>
  </div>
  <div class="summary">
    <p role="status"><b>"{@found.size.with_noun("show", "shows")}."</b> " {@shelf.meaning}"</p>
    <Legend/>
  </div>
  if @found.is_empty() {
    <div class="empty">
      <p>"No show fits all of that."</p>
      <button on.click={(@shelf, @q, @anywhere, @soon) = (:any, "", false, false)}>
        "Clear the filters"
      </button>
    </div>
  }
  <div class="shows">
    for at in @found { <Card show={directory.shows[at]}/> }
  </div>
}

// Each button counts the shows that it would list, given the other filters.
view Shelves(search: Search, on.choose: Shelf) {
  <div class="shelves" role="group" aria-label="Habit">
    for shelf in Shelf.all {
      there = Search { ..search, shelf }
      <button
        id="shelf-{shelf.name}"
        aria-pressed={shelf == search.shelf}
        on.click={on.choose(shelf)}
      >
        "{shelf.label} "
        <small>{directory.shows.count(show => there.finds(show, mine.profile))}</small>
      </button>
    }
  </div>
}
