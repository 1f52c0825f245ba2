// Thins a stream of water levels to the few readings that are needed to redraw it.

import ./reading
import ./settings

pub type Reading = reading.Reading
pub type Settings = settings.Settings
