// The state of the interface.
import random
import ./landscape
import ./valley { Valley }

pub data App { valley: Valley }

pub fn App.new(seed: u32) -> App {
  var rng = random.new(seed)
  App { valley: landscape.new_valley(edit rng) }
}
