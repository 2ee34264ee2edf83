# A data logger, with a controller, a memory and a sensor.

part wren 0x10a510df 5
  io  A1 A2 A3 A4 B1 B2 B3 B4 C1 C2
  in  C3 C4
  out D1 D2

part heron 0x2be4011b 4
  io  D0 D1 D2 D3
  in  CLK CS# WP#

part pipit 0x3c0ffee3 3
  io  D0 D1
  in  CLK
  out INT

chip U1 wren    # nearest TDO
chip U2 heron
chip U3 pipit
passive J1

net DATA0   U1.A1 U2.D0 U3.D0
net DATA1   U1.A2 U2.D1 U3.D1
net DATA2   U1.A3 U2.D2
net DATA3   U1.A4 U2.D3
net CLOCK   U1.D1 U2.CLK U3.CLK
net SELECT# U1.D2 U2.CS#
net ALERT   U3.INT U1.C3
net SERIAL  U1.B1 J1.2
ground      U1.C4
power       U2.WP#
