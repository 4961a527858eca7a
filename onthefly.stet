// An on-the-fly garbage collector for simulated tasks.

pub module
