# A logger with no faults.
