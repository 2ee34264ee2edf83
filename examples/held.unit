# A data line touches the reset.
bridge U2.D0 U2.RESET#
