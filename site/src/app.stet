// The screens are in views/, and what they show is worked out in rules/.
import calls { CallError }
import ./views/browse
import ./views/layout { Layout }
import ./views/show_page
import ./views/your_plan

view NotFound(error: CallError) at else in Layout {
  <title>"Nothing here"</title>
  <div class="empty">
    <h1>{error.message}</h1>
    <a href="/">"See all the shows"</a>
  </div>
}
