// The present that's being wrapped.
import ../rules/presents { Present }

pub var present = Present.calf
pub var wrapping = Present.calf.puzzle().start()
