stet 56 sha384:658c0ceddce032c2ec93ad0d6c2df790ca35b82e3f3ce2910de0543e517042ed50e513aa28f6096ac7d51be6bb79e9c1

// The sites that the page may load from or send to. It checks each address against this as it runs (stet doc NEEDS, Pages).
limits site
  may connect to self
  // Hidden talent is shown in one chart, and nothing else may read it.
  only site/src/views/people/talent_chart may use site/src/simulation/crowd.Crowd.reveal_talent
  // Outside the simulation, nothing may ask what a hidden nature would do, or roll its dice again.
  only site/src/simulation/ may use site/src/simulation/ except site/src/simulation/world.stet, site/src/simulation/season.stet, site/src/simulation/crowd.Crowd.reveal_talent
  only site/src/year, site/src/rehearsal may use site/src/simulation/world.stet
  // The console is handed the books to invite people, and mustn't answer, hire or review for them.
  only site/src/simulation/world may use site/src/market/market.Market.tick, site/src/market/market.Market.join, site/src/market/market.Market.leave
  only site/src/simulation/world may use site/src/market/market.Market.post, site/src/market/market.Market.hear, site/src/market/market.Market.award
  only site/src/simulation/world may use site/src/market/market.Market.lose, site/src/market/market.Market.deliver, site/src/market/market.Market.new
  // Only the console invites anyone, and only the lead's own controls set its policy.
  only site/src/console/waves may use site/src/market/market.Market.invite
  only site/src/session may use site/src/year.Year.set_policy, site/src/year.catch_up
  only site/src/views/policy_panel, site/src/views/rehearsal_tab may use site/src/session.adopt

ui site/
