// The state of the interface.

pub data App { selected: Size = 0 }
