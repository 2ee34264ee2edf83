# A controller whose memory has to stay deselected, and whose supply reports on a pin of its own.

part wren 0x10a510df 5
  io  A1 A2 B1
  in  C3
  out D1

part heron 0x2be4011b 4
  io  D0 D1
  in  CS# RESET#

chip U1 wren
chip U2 heron
passive PS1

net DATA0   U1.A1 U2.D0
net DATA1   U1.A2 U2.D1
net SELECT# U1.B1 U2.CS#
net RESET#  U1.D1 U2.RESET#
net GOOD#   PS1.4 U1.C3

hold high U1.B1
hold low  U1.D1 PS1.4
