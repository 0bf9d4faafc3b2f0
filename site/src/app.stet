import widgets/tabs
import widgets/tooltips
import ./session
import ./views/floor/floor { Floor }
import ./views/months_tab { MonthsTab }
import ./views/people/people_tab { PeopleTab }
import ./views/policy_panel { PolicyPanel }
import ./views/rehearsal_tab { RehearsalTab }
import ./views/scoreboard { Scoreboard }
import ./views/top_bar { TopBar }

table Tab   | label: Str {
  floor     | "The floor"
  months    | "Month by month"
  people    | "Freelancers"
  rehearsal | "How many is enough?"
}

var open = Tab.floor

view Page() {
  <div class="console">
    <TopBar/>
    <PolicyPanel/>
    <main>
      <Scoreboard/>
      <tabs.Tabs
        id="views"
        aria-label="Views"
        items={Tab.all}
        selected={@open}
        on.select={@open = value}
      >
        view label(tab) { {tab.label} }
      </tabs.Tabs>
      <tabs.Panel id="views" class="tab-panel">
        match @open {
          :floor => <Floor key={session.attempt}/>
          :months => <MonthsTab/>
          :people => <PeopleTab/>
          :rehearsal => <RehearsalTab/>
        }
      </tabs.Panel>
    </main>
    <tooltips.Tooltips/>
  </div>
}
