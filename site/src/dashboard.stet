// The log, and all that's worked out from it.
import ./analysis/attempts { attempts_in }
import ./analysis/settings { Settings }
import ./sample/month { made_up_log }
import ./selection

pub live settings = Settings {}
pub live log = made_up_log(1)
pub live attempts = attempts_in(@log, @settings)

pub live shown = @attempts.filter(attempt => selection.filter.shows(attempt))
