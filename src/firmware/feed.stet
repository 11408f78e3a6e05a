// Chooses how hard to shake the tray. Tablets touch far less often on a slow one, so slowing down
// lets the last tablet fall alone, with room for the gate to shut behind it.
must not panic

import ../machine { Drive }
import ../settings { Settings, default_settings }

pub fn drive_for(remaining: Int, settings: Settings) -> Drive {
  claim (result == 0) == (remaining <= 0)

  // The last tablets are never hurried.
  claim if remaining <= settings.slow_at { result <= settings.slow }

  if remaining <= 0 { return 0 }
  if remaining <= settings.slow_at { settings.slow } else { settings.fast }
}

expect [7, 6, 1, 0, -1].map(remaining => drive_for(remaining, default_settings))
  == [80, 20, 20, 0, 0]
