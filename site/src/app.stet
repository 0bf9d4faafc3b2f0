import widgets/shortcuts { Command }
import widgets/tabs
import ./session
import ./views/floor/floor { Floor }
import ./views/help { Help }
import ./views/jobs/jobs_tab { JobsTab }
import ./views/months_tab { MonthsTab }
import ./views/people/people_tab { PeopleTab }
import ./views/policy_panel { PolicyPanel }
import ./views/rehearsal_tab { RehearsalTab }
import ./views/scoreboard { Scoreboard }
import ./views/tips { Tips }
import ./views/top_bar { TopBar }

table Tab   | label: Str {
  floor     | "Floor"
  months    | "Months"
  jobs      | "Jobs"
  people    | "Freelancers"
  rehearsal | "How many is enough?"
}

type Action = play | next_month | help

const commands: List<Command<Action>> = [
  Command { id: :play, label: "Play or pause", keys: "p" },
  Command { id: :next_month, label: "Go to next month", keys: "n" },
  Command { id: :help, label: "Show how it works", keys: "?" },
]

var open = Tab.floor
var shows_help = false
var listener = shortcuts.Listener()

fn run(chosen: Action) {
  match chosen {
    :play => session.toggle_play()
    :next_month => session.finish_month()
    :help => show_help()
  }
}

fn show_help() {
  session.pause()
  @shows_help = true
}

view Page() {
  <div
    class="console"
    on.keydown={if @listener.press(event, commands) is some(id) and not event.repeat { run(id) }}
  >
    <TopBar on.help={show_help()}/>
    <PolicyPanel/>
    <main>
      <Scoreboard/>
      <tabs.Tabs
        id="views"
        aria-label="Views"
        items={Tab.all}
        selected={@open}
        on.select={@open = value}
      >
        view label(tab) { {tab.label} }
      </tabs.Tabs>
      <tabs.Panel id="views" class="tab-panel">
        match @open {
          :floor => <Floor key={session.attempt}/>
          :months => <MonthsTab/>
          :jobs => <JobsTab/>
          :people => <PeopleTab/>
          :rehearsal => <RehearsalTab/>
        }
      </tabs.Panel>
    </main>
    if @shows_help {
      <Help on.close={@shows_help = false}><shortcuts.Sheet commands={commands}/></Help>
    }
    <Tips/>
  </div>
}
