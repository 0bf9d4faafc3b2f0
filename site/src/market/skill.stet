// Each skill is often paired with the ones beside it, and the last with the first.
pub table Skill | label: Str {
  design        | "Design"
  code          | "Code"
  analysis      | "Data"
  writing       | "Writing"
  video         | "Video"
}

// The skill that is this many places further round.
pub fn Skill.neighbor(self, offset: Int) -> Skill {
  Skill.all[(Int(self) + offset).floor_mod(Skill.all.size)]
}

// What a job needs, or what a freelancer offers.
pub data Skills { main: Skill, second: Skill? = none }

pub fn Skills.has(self, skill: Skill) -> Bool { @main == skill or @second == skill }

pub fn Skills.covers(self, needed: Skills) -> Bool {
  claim result == every skill: Skill {
    if needed.main == skill or needed.second == skill { @main == skill or @second == skill }
  }

  @has(needed.main) and @has(needed.second else needed.main)
}

pub fn Skills.label(self) -> Text {
  if @second is some(second) { "{@main.label} + {second.label}" } else { @main.label }
}

expect Skill.design.neighbor(-1) == :video and Skill.video.neighbor(1) == :design
expect Skills { main: :code, second: :design }.covers(Skills { main: :design })
expect not Skills { main: :design }.covers(Skills { main: :design, second: :code })
