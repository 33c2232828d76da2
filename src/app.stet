// The state of the form. This module knows nothing about the screen.
import ./kits { Kit }

pub data App { kits: List<Kit>, selected_kit: Size = 0 }
