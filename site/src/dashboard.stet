// The log, and all that's worked out from it.
import ./analysis/attempts { attempts_in }
import ./analysis/settings { Settings }
import ./flow/filter { Filter }
import ./sample/month { made_up_log }

pub live settings = Settings {}
pub live log = made_up_log(1)
pub live attempts = attempts_in(@log, @settings)

pub live filter = Filter {}
pub live shown = @attempts.filter(attempt => @filter.shows(attempt))
