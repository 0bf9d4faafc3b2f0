// The values that a slider can set. A setting's type takes its ends from these too, but not its
// step, so a save may hold a value that lies between two stops.
pub data Stops { least: Int, most: Int, step: Int = 1 }

pub fn Stops.all(self) -> List<Int> {
  List.filled_by((@most - @least) / @step + 1, at => @least + at * @step)
}

expect Stops { least: 6, most: 24, step: 6 }.all() == [6, 12, 18, 24]
