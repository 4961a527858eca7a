# onthefly

An on-the-fly garbage collector for simulated tasks. It changes phase through a separate handshake
with each task, so there is never a moment when all of them are stopped.
