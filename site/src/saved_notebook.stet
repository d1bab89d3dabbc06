// Where the notebook is saved. It has practice's answers, and the settings that My plates shares.
import storage
import ./bench
import ./rules/notebook { Notebook }

// Earlier versions saved here, and the notebook carries on from what they left.
live earlier = storage.slot("notebook", Notebook {})

// Only this area outlasts a browser that's killed, which can lose a minute of saves in the others.
pub live slot =
  storage.slot("notebook", @earlier.value, area: :unsent, on.outside_change: bench.start_queue())
