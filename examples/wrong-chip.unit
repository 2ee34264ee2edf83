# A logger with a second sensor where its memory should be.
fit U2 pipit
