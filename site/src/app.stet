import widgets/tooltips
import ./views/policy_panel { PolicyPanel }
import ./views/scoreboard { Scoreboard }
import ./views/top_bar { TopBar }

view Page() {
  <div class="console">
    <TopBar/>
    <PolicyPanel/>
    <main><Scoreboard/></main>
    <tooltips.Tooltips/>
  </div>
}
