// What must be true wherever two colonies have met.
import ../rules/plot { are_touching }
import ../rules/soil { Soil }

// Thread in plots that touch is all of one colony.
pub spec fn are_kin_joined(soil: Soil) -> Bool {
  every a, first in soil.plots {
    every b, second in soil.plots {
      if are_touching(a, b, soil.columns) and first.thread is some(thread) {
        second.thread is none or second.thread?.colony == thread.colony
      }
    }
  }
}
