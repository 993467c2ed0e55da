// The state of the interface.
import ./river { River }

pub data App { river: River }

pub fn App.new() -> App { App { river: River.straight(9) } }
