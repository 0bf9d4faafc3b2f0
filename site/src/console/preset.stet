// Policies to start from. None of them is the best that can be done.
import ./policy { Policy }

pub table Preset | label: Str {
  old_habit      | "Old habit"
  blast          | "Invite everyone"
  waves          | "Patient waves"
  open_door      | "Open door"
}

pub table Preset.settings(self) -> Policy {
  :old_habit => policy.old_habit
  :blast     => Policy { wave_size: 12, waves: 2 }
  :waves     => Policy { sizing: :learned, aim: 150, waves: 3, reply_weight: 40 }
  :open_door => Policy { sizing: :learned, aim: 200, waves: 3, reply_weight: 40, newcomer_share: 30, inbox_limit: 2 }
}
