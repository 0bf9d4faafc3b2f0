import widgets/tooltips
import ./views/scoreboard { Scoreboard }
import ./views/top_bar { TopBar }

view Page() {
  <div class="console">
    <TopBar/>
    <main><Scoreboard/></main>
    <tooltips.Tooltips/>
  </div>
}
