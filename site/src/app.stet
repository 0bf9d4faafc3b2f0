import widgets/tooltips
import ./views/floor/floor { Floor }
import ./views/policy_panel { PolicyPanel }
import ./views/scoreboard { Scoreboard }
import ./views/top_bar { TopBar }

view Page() {
  <div class="console">
    <TopBar/>
    <PolicyPanel/>
    <main><Scoreboard/><Floor/></main>
    <tooltips.Tooltips/>
  </div>
}
