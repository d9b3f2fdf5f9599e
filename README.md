# Overnight instrument sequence runner

An HTTP service that runs long test sequences on a rack of simulated bus instruments, and emails each run's report in the morning.
