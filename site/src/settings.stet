// The countable range and the target, which practice and My plates share. Either one decides what
// practice asks next, so choosing it returns practice to its queue.
import ./bench
import ./rules/countable { Countable }
import ./rules/doubt { Target }
import ./saved_notebook

pub live countable = saved_notebook.slot.value.countable
pub live target = saved_notebook.slot.value.target

pub fn set_countable(chosen: Countable) {
  saved_notebook.slot.change(notebook => notebook.countable = chosen)
  bench.return_to_queue()
}

pub fn set_target(percent: Target) {
  saved_notebook.slot.change(notebook => notebook.target = percent)
  bench.return_to_queue()
}
