// The present that's being wrapped.
import ../paint/look { Look }
import ../rules/presents { Present }

pub var present = Present.calf
pub var wrapping = Present.calf.puzzle().start()

pub live puzzle = @present.puzzle()
pub live look = Look.of(@present, @wrapping)
