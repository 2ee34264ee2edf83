# A logger that came out of the oven badly.
bridge U1.A3 U1.A4
open U3.CLK
open U1.C3
