// The one key under which older pages saved both the best score and the sound setting. A browser
// that's killed can lose its last saves to this key, so each now has a safer place, which is in
// best_score.stet or sound.stet. Both still read this one.
import json { Json }
import storage

pub data OlderSettings { best_total: Int? = none, is_muted: Bool = false }
pub OlderSettings is Json

pub live slot = storage.slot("chalk-marks", OlderSettings {})
